// Strings, comments and continued lines, which go on from one line to the next.

import variants { Clash, Condition, Document, Syntax, c_preprocessor }
import ./languages { python, shell }

const a: Condition = :on("A")
const indented_c = Syntax { ..c_preprocessor, indent: "  " }

fn rendered(lines: [(Condition, Str)], syntax: Syntax) -> Text {
  var document = Document.new([:flag("A")])
  for (condition, text) in lines { document.add(condition, text) }
  document.render(syntax)
}

test "a guard can't begin or end inside a string or a comment" {
  (syntax, start, end) = each(
    (python, "s = '''x", "'''"),
    (shell, `echo "x`, `"`),
    (shell, "cat <<EOF", "EOF"),
    (c_preprocessor, `s = R"(x`, `)";`),
    (c_preprocessor, "/* x", "*/"),
  )

  expect rendered([(:always, start), (a, "y"), (:always, end)], syntax) fails Clash(_)
  expect rendered([(a, start), (:off("A"), start), (:always, end)], syntax) fails Clash(_)
}

test "a guard's indent doesn't get into a string" {
  expect rendered([(a, "s = '''x\ny'''\nf(s)")], python) == "if A:\n    s = '''x\ny'''\n    f(s)\n"
  expect rendered([(a, "cat <<EOF\nx\nEOF\nls")], shell)
    == "if [ -n \"$A\" ]; then\n  cat <<EOF\nx\nEOF\n  ls\nfi\n"
}

test "a guard's indent doesn't split a word that's continued" {
  expect rendered([(a, "in\\\nt x;\nint y;")], indented_c)
    == "#if defined(A)\n  in\\\nt x;\n  int y;\n#endif\n"
}

test "the README's Python refuses a line that's continued past the end of its guard" {
  expect rendered([(a, `f(); \`), (:always, "g()")], python) fails Clash.continues_into_directive(_)
}
