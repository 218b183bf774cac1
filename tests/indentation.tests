// Syntaxes in which indentation ends a section.

import variants { Clash, Condition, Document, Syntax, c_preprocessor }
import ./languages { python }
import ./rendering { debug, rendered }

const both: Condition = :all_of([debug, :on("TRACE")])

test "a branch with no statement ends with the filler" {
  expect rendered([(debug, ""), (:always, "x=1")], python) == "if DEBUG:\n\n    pass\nx=1\n"

  line = each(" ", "# note", "  # note")
  expect rendered([(debug, line), (:off("DEBUG"), line)], python)
    == "if DEBUG:\n    {line}\n    pass\nelse:\n    {line}\n    pass\n"
}

test "a statement or an inner chain needs no filler" {
  expect rendered([(debug, "\nx=1 # note\n# note")], python)
    == "if DEBUG:\n\n    x=1 # note\n    # note\n"
  expect rendered([(debug, ""), (both, ""), (debug, "")], python)
    == "if DEBUG:\n\n    if TRACE:\n\n        pass\n\n"
}

test "with no filler, a branch with no statement is refused" {
  bare = Syntax { ..python, filler: "", close: each(none, some("")) }
  expect rendered([(debug, ""), (:always, "x=1")], bare) fails Clash.empty_branch("if DEBUG:")
  expect rendered([(debug, "x=1"), (:off("DEBUG"), "# note")], bare) fails Clash.empty_branch(
    "else:"
  )
}

test "a syntax that closes its sections may leave a branch empty, or fill it" {
  expect rendered([(debug, "")], c_preprocessor) == "#if defined(DEBUG)\n\n#endif\n"
  expect rendered([(debug, "")], Syntax { ..c_preprocessor, filler: ";" })
    == "#if defined(DEBUG)\n\n;\n#endif\n"
}

test "a block comment is no statement, but what follows it may be" {
  syntax = Syntax { ..c_preprocessor, filler: ";" }
  expect rendered([(debug, "/* x\ny */")], syntax) == "#if defined(DEBUG)\n/* x\ny */\n;\n#endif\n"
  expect rendered([(debug, "/* é\ny */ z")], syntax) == "#if defined(DEBUG)\n/* é\ny */ z\n#endif\n"
}

test "an indented line can't follow a section, which would take it in" {
  line = each("    y=2", " y=2", "\ty=2", "\n# note\n    y=2")
  expect rendered([(debug, "x=1"), (:always, line)], python) fails Clash.indented_after_directive(_)
  expect rendered([(both, "x=1"), (debug, line)], python) fails Clash.indented_after_directive(_)
  expect rendered([(debug, "x=1"), (:always, "> y=2")], Syntax {
    ..python,
    indent: "> ",
  }) fails Clash.indented_after_directive(_)
}

test "a guard can't begin inside a block of the user's" {
  expect rendered(
    [(:always, "def f():"), (debug, "    x=1")],
    python,
  ) fails Clash.indented_after_directive("    x=1")

  later: Condition = each(Condition.off("DEBUG"), :all_of([:off("DEBUG"), :on("TRACE")]))
  expect rendered(
    [(debug, "x=1"), (later, "    x=2")],
    python,
  ) fails Clash.indented_after_directive("    x=2")
}

test "a branch of the user's can't follow a section, whose chain it would join" {
  line = each("else:", "elif z:")
  expect rendered(
    [(debug, "if x: f()"), (:on("TRACE"), "if y: g()"), (:always, line)],
    python,
  ) fails Clash.unpaired_directive(_)
}

test "the user's blocks are accepted if no guard changes inside them" {
  expect rendered(
    [(debug, "if x:\n  f()\nelse:\n  g()"), (:always, "  # note\nelsewhere=1")],
    python,
  ) == "if DEBUG:\n    if x:\n      f()\n    else:\n      g()\n  # note\nelsewhere=1\n"
  expect rendered([(debug, "  x;"), (:always, "  y;")], c_preprocessor) succeeds
}

const attempt = "try:\n  import x"
const handler = "except ImportError:\n  x = None"

test "a guard can't cut a try from its except or its finally" {
  expect rendered(
    [(:always, attempt), (debug, handler), (:off("DEBUG"), handler)],
    python,
  ) fails Clash.unpaired_directive("except ImportError:")
  expect rendered(
    [(debug, attempt), (:off("DEBUG"), attempt), (:always, handler)],
    python,
  ) fails Clash.unpaired_directive("except ImportError:")
  expect rendered(
    [(:always, attempt), (:always, handler), (debug, "finally:\n  f()")],
    python,
  ) fails Clash.unpaired_directive("finally:")
}

test "the checks can't cut a try from its except" {
  var document = Document.new([:choice("OS", ["LINUX", "MAC"])])
  document.add(:always, attempt)
  document.add_checks()
  document.add(:always, handler)
  expect document.render(python) fails Clash.unpaired_directive("except ImportError:")
}

test "a guard may hold a whole try, or a name that only begins like a clause" {
  text = each("{attempt}\n{handler}\nfinally: f()", "exceptions = 1", "finally_ = 1", "excepté = 1")
  expect rendered([(debug, text)], python) == "if DEBUG:\n    {text.replace("\n", "\n    ")}\n"
}
