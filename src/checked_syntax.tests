import ./c_preset { c_preprocessor }
import ./syntax { Expansion, HereMark, Operator, Span, Status }

const declared: List<Option> = [:choice("OS", ["LINUX", "MAC"]), :flag("DEBUG")]

fn check(syntax: Syntax, options: [Option] = declared) { _ = CheckedSyntax.new(syntax, options) }

test "a syntax that would lose a guard or its end is refused" {
  c = c_preprocessor
  expect check(c) succeeds
  expect check(Syntax { ..c, open: "#if" }) fails :no_guard_slot("#if")
  expect check(Syntax { ..c, else_if: "#elif" }) fails :no_guard_slot("#elif")
  expect check(Syntax { ..c, group: "()" }) fails :no_guard_slot("()")
  expect check(Syntax { ..c, otherwise: "" }) fails :blank_otherwise
  expect check(Syntax { ..c, close: none }) fails :no_end_of_section
  expect check(Syntax { ..c, close: none, indent: "  " }) succeeds
  expect check(Syntax { ..c, newline: "" }) fails :no_end_of_line
  expect check(Syntax { ..c, any_of: c.all_of }) fails :same_operators
}

test "a syntax that writes two directives alike is refused" {
  c = c_preprocessor
  syntax = each(
    Syntax { ..c, else_if: c.open },
    Syntax { ..c, else_if: " {c.open} " },
    Syntax { ..c, otherwise: c.close },
    Syntax { ..c, else_if: c.open, close: none, indent: "  " },
  )

  expect check(syntax) fails :same_directives(_)
}

test "an empty mark is refused" {
  c = c_preprocessor
  syntax = each(
    Syntax { ..c, comment: "" },
    Syntax { ..c, continuation: "" },
    Syntax { ..c, escape: "" },
    Syntax { ..c, digit_separator: "" },
    Syntax { ..c, spans: c.spans + [Span { open: "", close: "'", kind: :long_string }] },
    Syntax { ..c, spans: c.spans + [Span { open: "'", close: "", kind: :long_string }] },
    Syntax { ..c, spans: [Span { open: "q<delimiter>", close: "'", kind: :raw_string }] },
    Syntax { ..c, here_documents: [HereMark { open: "" }] },
    Syntax { ..c, expansions: [Expansion { open: "", nested: "(", close: ")" }] },
    Syntax { ..c, expansions: [Expansion { open: "((", nested: "", close: ")" }] },
    Syntax { ..c, expansions: [Expansion { open: "((", nested: "(", close: "" }] },
    Syntax { ..c, joiners: [""] },
    Syntax { ..c, brackets: [("", ")")] },
    Syntax { ..c, brackets: [("(", "")] },
    Syntax { ..c, decorator: "" },
    Syntax { ..c, clauses: [""] },
    Syntax { ..c, status: Status { marks: [""] } },
    Syntax { ..c, status: Status { ignored_after: [""] } },
    Syntax { ..c, status: Status { set_after: [""] } },
    Syntax { ..c, status: Status { kept_by: [""] } },
  )

  expect check(syntax) fails :empty_mark
}

test "a form of assignment or comparison has to have its variable" {
  c = c_preprocessor
  syntax = each(Syntax { ..c, assignments: ["<name>="] }, Syntax { ..c, comparisons: ["<name>="] })
  expect check(syntax) fails :no_variable_slot("<name>=")
}

test "a syntax has to tell all the tests of the options apart" {
  c = c_preprocessor
  expect check(Syntax { ..c, differs: "" }) fails :no_test_for("OS")
  expect check(Syntax { ..c, equals: "", differs: "" }, [:flag("DEBUG")]) succeeds
  expect check(Syntax { ..c, off: c.on }) fails :ambiguous_test("defined(DEBUG)")
  expect check(Syntax { ..c, equals: "<name>" }) fails :ambiguous_test("OS")
  expect check(c, declared + [:flag("OS_MAC")]) fails :ambiguous_test("defined(OS_MAC)")
}

test "a syntax has to tell A and (B or C) from (A and B) or C" {
  bare = Syntax { ..c_preprocessor, group: each("<guard>", " <guard> ") }
  expect check(bare) fails :no_grouping

  open_ended =
    each(Operator { before: "or ", between: " " }, Operator { between: " ", after: " or" })
  expect check(Syntax { ..bare, any_of: open_ended }) fails :no_grouping

  enclosed = Operator { before: "(", between: " || ", after: ")" }
  expect check(Syntax { ..bare, any_of: enclosed }) succeeds
  expect check(Syntax { ..bare, all_of: Operator { ..enclosed, between: " && " } }) succeeds
}
