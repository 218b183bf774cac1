import ./c_preset { c_preprocessor }

const declared: List<Option> = [:choice("OS", ["LINUX", "MAC"]), :flag("DEBUG")]
const mac: Formula = :test(Test { option: 0, value: 1 })
const debug: Formula = :test(Test { option: 1, value: 1 })

fn in_c(guard: Formula) -> Text {
  fill_guard(c_preprocessor.open, guard, CheckedSyntax.new(c_preprocessor, declared))
}

fn check(syntax: Syntax, options: [Option] = declared) { _ = CheckedSyntax.new(syntax, options) }

test "each kind of test has its template" {
  expect in_c(mac) == "#if defined(OS_MAC)"
  expect in_c(mac.negated()) == "#if !defined(OS_MAC)"
  expect in_c(debug) == "#if defined(DEBUG)"
  expect in_c(debug.negated()) == "#if !defined(DEBUG)"
  expect in_c(:test(Test { option: 1, value: 0 })) == "#if !defined(DEBUG)"
  expect in_c(:test(Test { option: 1, value: 0, is_equal: false })) == "#if defined(DEBUG)"
}

test "an operator inside another is grouped" {
  expect in_c(:any_of([mac, :all_of([debug, mac.negated()])]))
    == "#if defined(OS_MAC) || (defined(DEBUG) && !defined(OS_MAC))"
}

test "an operator can come before its parts" {
  syntax = Syntax {
    ..c_preprocessor,
    on: "<name>",
    equals: `<name> = "<value>"`,
    all_of: Operator { before: "all(", between: ", ", after: ")" },
    any_of: Operator { before: "any(", between: ", ", after: ")" },
    group: "<guard>",
  }

  guard: Formula = :any_of([mac, :all_of([debug, mac])])
  expect fill_guard("cfg(<guard>)", guard, CheckedSyntax.new(syntax, declared))
    == `cfg(any(OS = "MAC", all(DEBUG, OS = "MAC")))`
}

test "a name or a value that looks like a slot isn't filled" {
  odd = [Option.choice("<value><guard>", ["x", "<name>"])]
  syntax = Syntax { ..c_preprocessor, names: :anything, values: :anything }
  expect fill_guard("<guard>", mac, CheckedSyntax.new(syntax, odd))
    == "defined(<value><guard>_<name>)"
}

test "a syntax that would lose a guard or its end is refused" {
  c = c_preprocessor
  expect check(c) succeeds
  expect check(Syntax { ..c, open: "#if" }) fails :no_guard_slot("#if")
  expect check(Syntax { ..c, else_if: "#elif" }) fails :no_guard_slot("#elif")
  expect check(Syntax { ..c, group: "()" }) fails :no_guard_slot("()")
  expect check(Syntax { ..c, otherwise: "" }) fails :blank_otherwise
  expect check(Syntax { ..c, close: none }) fails :no_end_of_section
  expect check(Syntax { ..c, close: none, indent: "  " }) succeeds
  expect check(Syntax { ..c, newline: "" }) fails :no_end_of_line
  expect check(Syntax { ..c, any_of: c.all_of }) fails :same_operators
}

test "a syntax that writes two directives alike is refused" {
  c = c_preprocessor
  syntax = each(
    Syntax { ..c, else_if: c.open },
    Syntax { ..c, else_if: " {c.open} " },
    Syntax { ..c, otherwise: c.close },
    Syntax { ..c, else_if: c.open, close: none, indent: "  " },
  )

  expect check(syntax) fails :same_directives(_)
}

test "an empty mark is refused" {
  c = c_preprocessor
  syntax = each(
    Syntax { ..c, comment: "" },
    Syntax { ..c, continuation: "" },
    Syntax { ..c, escape: "" },
    Syntax { ..c, digit_separator: "" },
    Syntax { ..c, spans: c.spans + [Span { open: "", close: "'", kind: :long_string }] },
    Syntax { ..c, spans: c.spans + [Span { open: "'", close: "", kind: :long_string }] },
    Syntax { ..c, spans: [Span { open: "q<delimiter>", close: "'", kind: :raw_string }] },
    Syntax { ..c, here_documents: [HereMark { open: "" }] },
    Syntax { ..c, expansions: [Expansion { open: "", nested: "(", close: ")" }] },
    Syntax { ..c, expansions: [Expansion { open: "((", nested: "", close: ")" }] },
    Syntax { ..c, expansions: [Expansion { open: "((", nested: "(", close: "" }] },
    Syntax { ..c, joiners: [""] },
    Syntax { ..c, brackets: [("", ")")] },
    Syntax { ..c, brackets: [("(", "")] },
    Syntax { ..c, decorator: "" },
    Syntax { ..c, clauses: [""] },
    Syntax { ..c, status: Status { marks: [""] } },
    Syntax { ..c, status: Status { ignored_after: [""] } },
    Syntax { ..c, status: Status { set_after: [""] } },
    Syntax { ..c, status: Status { kept_by: [""] } },
  )

  expect check(syntax) fails :empty_mark
}

test "a form of assignment or comparison has to have its variable" {
  c = c_preprocessor
  syntax = each(Syntax { ..c, assignments: ["<name>="] }, Syntax { ..c, comparisons: ["<name>="] })
  expect check(syntax) fails :no_variable_slot("<name>=")
}

test "a syntax has to tell all the tests of the options apart" {
  c = c_preprocessor
  expect check(Syntax { ..c, differs: "" }) fails :no_test_for("OS")
  expect check(Syntax { ..c, equals: "", differs: "" }, [:flag("DEBUG")]) succeeds
  expect check(Syntax { ..c, off: c.on }) fails :ambiguous_test("defined(DEBUG)")
  expect check(Syntax { ..c, equals: "<name>" }) fails :ambiguous_test("OS")
  expect check(c, declared + [:flag("OS_MAC")]) fails :ambiguous_test("defined(OS_MAC)")
}

test "a syntax has to tell A and (B or C) from (A and B) or C" {
  bare = Syntax { ..c_preprocessor, group: each("<guard>", " <guard> ") }
  expect check(bare) fails :no_grouping

  open_ended =
    each(Operator { before: "or ", between: " " }, Operator { between: " ", after: " or" })
  expect check(Syntax { ..bare, any_of: open_ended }) fails :no_grouping

  enclosed = Operator { before: "(", between: " || ", after: ")" }
  expect check(Syntax { ..bare, any_of: enclosed }) succeeds
  expect check(Syntax { ..bare, all_of: Operator { ..enclosed, between: " && " } }) succeeds
}
