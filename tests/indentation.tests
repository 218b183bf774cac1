// Syntaxes in which indentation ends a section.

import variants { Clash, Condition, Document, Syntax, c_preprocessor }
import ./languages { python }

const a: Condition = :on("A")
const a_and_b: Condition = :all_of([a, :on("B")])

fn rendered(lines: [(Condition, Str)], syntax: Syntax = python) -> Text {
  var document = Document.new([:flag("A"), :flag("B")])
  for (condition, text) in lines { document.add(condition, text) }
  document.render(syntax)
}

test "a branch with no statement ends with the filler" {
  expect rendered([(a, ""), (:always, "x=1")]) == "if A:\n\n    pass\nx=1\n"

  line = each(" ", "# note", "  # note")
  expect rendered([(a, line), (:off("A"), line)])
    == "if A:\n    {line}\n    pass\nelse:\n    {line}\n    pass\n"
}

test "a statement or an inner chain needs no filler" {
  expect rendered([(a, "\nx=1 # note\n# note")]) == "if A:\n\n    x=1 # note\n    # note\n"
  expect rendered([(a, ""), (a_and_b, ""), (a, "")]) == "if A:\n\n    if B:\n\n        pass\n\n"
}

test "with no filler, a branch with no statement is refused" {
  bare = Syntax { ..python, filler: "", close: each(none, some("")) }
  expect rendered([(a, ""), (:always, "x=1")], bare) fails Clash.empty_branch("if A:")
  expect rendered([(a, "x=1"), (:off("A"), "# note")], bare) fails Clash.empty_branch("else:")
}

test "a syntax that closes its sections may leave a branch empty, or fill it" {
  expect rendered([(a, "")], c_preprocessor) == "#if defined(A)\n\n#endif\n"
  expect rendered([(a, "")], Syntax { ..c_preprocessor, filler: ";" })
    == "#if defined(A)\n\n;\n#endif\n"
}

test "a block comment is no statement, but what follows it may be" {
  syntax = Syntax { ..c_preprocessor, filler: ";" }
  expect rendered([(a, "/* x\ny */")], syntax) == "#if defined(A)\n/* x\ny */\n;\n#endif\n"
  expect rendered([(a, "/* é\ny */ z")], syntax) == "#if defined(A)\n/* é\ny */ z\n#endif\n"
}

test "an indented line can't follow a section, which would take it in" {
  line = each("    y=2", " y=2", "\ty=2", "\n# note\n    y=2")
  expect rendered([(a, "x=1"), (:always, line)]) fails Clash.indented_after_directive(_)
  expect rendered([(a_and_b, "x=1"), (a, line)]) fails Clash.indented_after_directive(_)
  expect rendered([(a, "x=1"), (:always, "> y=2")], Syntax {
    ..python,
    indent: "> ",
  }) fails Clash.indented_after_directive(_)
}

test "a guard can't begin inside a block of the user's" {
  expect rendered([(:always, "def f():"), (a, "    x=1")]) fails Clash.indented_after_directive(
    "    x=1"
  )

  later: Condition = each(Condition.off("A"), :all_of([:off("A"), :on("B")]))
  expect rendered([(a, "x=1"), (later, "    x=2")]) fails Clash.indented_after_directive("    x=2")
}

test "a branch of the user's can't follow a section, whose chain it would join" {
  line = each("else:", "elif z:")
  expect rendered([
    (a, "if x: f()"),
    (:on("B"), "if y: g()"),
    (:always, line),
  ]) fails Clash.unpaired_directive(_)
}

test "the user's blocks are accepted if no guard changes inside them" {
  expect rendered([(a, "if x:\n  f()\nelse:\n  g()"), (:always, "  # note\nelsewhere=1")])
    == "if A:\n    if x:\n      f()\n    else:\n      g()\n  # note\nelsewhere=1\n"
  expect rendered([(a, "  x;"), (:always, "  y;")], c_preprocessor) succeeds
}

const attempt = "try:\n  import x"
const handler = "except ImportError:\n  x = None"

test "a guard can't cut a try from its except or its finally" {
  expect rendered([
    (:always, attempt),
    (a, handler),
    (:off("A"), handler),
  ]) fails Clash.unpaired_directive("except ImportError:")
  expect rendered([
    (a, attempt),
    (:off("A"), attempt),
    (:always, handler),
  ]) fails Clash.unpaired_directive("except ImportError:")
  expect rendered([
    (:always, attempt),
    (:always, handler),
    (a, "finally:\n  f()"),
  ]) fails Clash.unpaired_directive("finally:")
}

test "the checks can't cut a try from its except" {
  var document = Document.new([:choice("OS", ["LINUX", "MAC"])])
  document.add(:always, attempt)
  document.add_checks()
  document.add(:always, handler)
  expect document.render(python) fails Clash.unpaired_directive("except ImportError:")
}

test "a guard may hold a whole try, or a name that only begins like a clause" {
  text = each("{attempt}\n{handler}\nfinally: f()", "exceptions = 1", "finally_ = 1", "excepté = 1")
  expect rendered([(a, text)]) == "if A:\n    {text.replace("\n", "\n    ")}\n"
}
