// Statements that go on past their line, with no continuation mark.

import variants { Condition, c_preprocessor }
import ./languages { python, shell }
import ./rendering { debug, line_at_fault, rendered }

test "a guard can't begin, change or end after a shell line that ends in an operator" {
  line = each("false &&", "true || # why", "echo a|", "[ $# = 1 ] && ")
  gap = each("", "\n# why", "\n\n  # why\n ")
  (before, after) =
    each<(Condition, Condition)>((:always, debug), (debug, :off("DEBUG")), (debug, :always))
  expect line_at_fault([(before, "{line}{gap}"), (after, "echo a"), (:always, "echo b")], shell)
    == line
}

test "the refusal quotes the line that has the last operator" {
  (text, line) = each(
    ("a &&\nb ||", "b ||"),
    ("a \\\nb |", "b |"),
    ("a && \\\n\n", `a && \`),
    ("cat <<END |\na\nEND", "cat <<END |"),
  )

  expect line_at_fault([(debug, text)], shell) == line
}

test "an operator leaves nothing unfinished if it isn't the last of the code" {
  text = each("false # &&", "echo '&&'", `echo \|`, "a &", "a &&\n'b'", "cat <<END\na |\nEND")
  expect line_at_fault([(:always, text), (debug, "echo a"), (:always, "echo b")], shell) is none
}

test "a guard can't be inside Python's brackets" {
  (first, last) = each(("APPS = [", "]"), ("f(g(), ')', # )", ")"), (`s = {`, "}"))
  item = each("'toolbar',", "    'toolbar',")
  expect line_at_fault([(:always, first), (debug, item), (:always, last)], python) == first
  expect line_at_fault([(debug, "{first}\n(1,\n2),\n\n# x"), (:always, last)], python) == first
  expect rendered([(debug, first), (debug, item), (debug, last)], python)
    == "if DEBUG:\n    {first}\n    {item}\n    {last}\n"
}

test "a guard can't come between a decorator and its definition" {
  (first, rest) =
    each(("@trace", ""), ("@trace", "\n\n# why"), ("@trace(", "\n1\n)"), (`@a.\`, "\nb"))
  expect line_at_fault([(debug, "{first}{rest}"), (:always, "def f(): pass")], python) == first
  expect line_at_fault([(:always, "{first}{rest}"), (debug, "def f(): pass")], python) == first
  expect line_at_fault([(debug, "{first}{rest}"), (debug, "def f(): pass")], python) is none
}

test "a guard may follow what only resembles an unfinished Python statement" {
  text = each("s = '['", "# [", "# @a", "s = '''\n@a['''", "x = (a\n@ b)", "x = a \\\n@ b")
  expect line_at_fault([(:always, text), (debug, "y = 1")], python) is none
}

test "C keeps its guards inside brackets" {
  expect rendered([(:always, `int a[] = {`), (debug, "1,"), (:always, "};")], c_preprocessor)
    == "int a[] = \{\n#if defined(DEBUG)\n1,\n#endif\n};\n"
}
