import ./c_preset { c_preprocessor }

const declared: List<Option> = [:choice("OS", ["LINUX", "MAC"]), :flag("DEBUG")]
const mac: Formula = :test(Test { option: 0, value: 1 })
const debug: Formula = :test(Test { option: 1, value: 1 })

fn in_c(guard: Formula) -> Text {
  c_preprocessor.fill(c_preprocessor.open, guard, declared, Pairs())
}

test "each kind of test has its template" {
  expect in_c(mac) == "#if defined(OS_MAC)"
  expect in_c(mac.negated()) == "#if !defined(OS_MAC)"
  expect in_c(debug) == "#if defined(DEBUG)"
  expect in_c(debug.negated()) == "#if !defined(DEBUG)"
  expect in_c(:test(Test { option: 1, value: 0 })) == "#if !defined(DEBUG)"
  expect in_c(:test(Test { option: 1, value: 0, is_equal: false })) == "#if defined(DEBUG)"
}

test "an operator inside another is grouped" {
  expect in_c(:any_of([mac, :all_of([debug, mac.negated()])]))
    == "#if defined(OS_MAC) || (defined(DEBUG) && !defined(OS_MAC))"
}

test "an operator can come before its parts" {
  syntax = Syntax {
    ..c_preprocessor,
    on: "<name>",
    equals: `<name> = "<value>"`,
    all_of: Operator { before: "all(", between: ", ", after: ")" },
    any_of: Operator { before: "any(", between: ", ", after: ")" },
    group: "<guard>",
  }

  expect syntax.fill("cfg(<guard>)", :any_of([mac, :all_of([debug, mac])]), declared, Pairs())
    == `cfg(any(OS = "MAC", all(DEBUG, OS = "MAC")))`
}

test "a name or a value that looks like a slot isn't filled" {
  odd = [Option.choice("<value><guard>", ["x", "<name>"])]
  expect c_preprocessor.fill("<guard>", mac, odd, Pairs()) == "defined(<value><guard>_<name>)"
}

test "a syntax that would lose a guard or its end is refused" {
  c = c_preprocessor
  expect c.check(declared) succeeds
  expect Syntax { ..c, open: "#if" }.check(declared) fails :no_guard_slot("#if")
  expect Syntax { ..c, else_if: "#elif" }.check(declared) fails :no_guard_slot("#elif")
  expect Syntax { ..c, group: "()" }.check(declared) fails :no_guard_slot("()")
  expect Syntax { ..c, otherwise: "" }.check(declared) fails :blank_otherwise
  expect Syntax { ..c, close: none }.check(declared) fails :no_end_of_section
  expect Syntax { ..c, close: none, indent: "  " }.check(declared) succeeds
  expect Syntax { ..c, newline: "" }.check(declared) fails :no_end_of_line
  expect Syntax { ..c, any_of: c.all_of }.check(declared) fails :same_operators
}

test "a syntax that writes two directives alike is refused" {
  c = c_preprocessor
  syntax = each(
    Syntax { ..c, else_if: c.open },
    Syntax { ..c, else_if: " {c.open} " },
    Syntax { ..c, otherwise: c.close },
    Syntax { ..c, else_if: c.open, close: none, indent: "  " },
  )

  expect syntax.check(declared) fails :same_directives(_)
}

test "an empty mark is refused" {
  c = c_preprocessor
  syntax = each(
    Syntax { ..c, comment: "" },
    Syntax { ..c, continuation: "" },
    Syntax { ..c, escape: "" },
    Syntax { ..c, digit_separator: "" },
    Syntax { ..c, spans: c.spans + [Span { open: "", close: "'", kind: :long_string }] },
    Syntax { ..c, spans: c.spans + [Span { open: "'", close: "", kind: :long_string }] },
    Syntax { ..c, spans: [Span { open: "q<delimiter>", close: "'", kind: :raw_string }] },
    Syntax { ..c, here_documents: [HereMark { open: "" }] },
    Syntax { ..c, expansions: [Expansion { open: "", nested: "(", close: ")" }] },
    Syntax { ..c, expansions: [Expansion { open: "((", nested: "", close: ")" }] },
    Syntax { ..c, expansions: [Expansion { open: "((", nested: "(", close: "" }] },
    Syntax { ..c, joiners: [""] },
    Syntax { ..c, brackets: [("", ")")] },
    Syntax { ..c, brackets: [("(", "")] },
    Syntax { ..c, decorator: "" },
    Syntax { ..c, clauses: [""] },
    Syntax { ..c, status: Status { marks: [""] } },
    Syntax { ..c, status: Status { ignored_after: [""] } },
    Syntax { ..c, status: Status { set_after: [""] } },
    Syntax { ..c, status: Status { kept_by: [""] } },
  )

  expect syntax.check(declared) fails :empty_mark
}

test "a form of assignment or comparison has to have its variable" {
  c = c_preprocessor
  syntax = each(Syntax { ..c, assignments: ["<name>="] }, Syntax { ..c, comparisons: ["<name>="] })
  expect syntax.check(declared) fails :no_variable_slot("<name>=")
}

test "a syntax has to tell all the tests of the options apart" {
  c = c_preprocessor
  expect Syntax { ..c, differs: "" }.check(declared) fails :no_test_for("OS")
  expect Syntax { ..c, equals: "", differs: "" }.check([:flag("DEBUG")]) succeeds
  expect Syntax { ..c, off: c.on }.check(declared) fails :ambiguous_test("defined(DEBUG)")
  expect Syntax { ..c, equals: "<name>" }.check(declared) fails :ambiguous_test("OS")
  expect c.check(declared + [:flag("OS_MAC")]) fails :ambiguous_test("defined(OS_MAC)")
}

test "a syntax has to tell A and (B or C) from (A and B) or C" {
  bare = Syntax { ..c_preprocessor, group: each("<guard>", " <guard> ") }
  expect bare.check(declared) fails :no_grouping

  open_ended =
    each(Operator { before: "or ", between: " " }, Operator { between: " ", after: " or" })
  expect Syntax { ..bare, any_of: open_ended }.check(declared) fails :no_grouping

  enclosed = Operator { before: "(", between: " || ", after: ")" }
  expect Syntax { ..bare, any_of: enclosed }.check(declared) succeeds
  expect Syntax { ..bare, all_of: Operator { ..enclosed, between: " && " } }.check(
    declared
  ) succeeds
}
