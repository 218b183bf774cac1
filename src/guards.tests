import ./c_preset { c_preprocessor }
import ./options { Option }

const declared: List<Option> = [:choice("OS", ["LINUX", "MAC"]), :flag("DEBUG")]
const mac: Formula = :test(Test { option: 0, value: 1 })
const debug: Formula = :test(Test { option: 1, value: 1 })

fn in_c(guard: Formula) -> Text {
  fill_guard(c_preprocessor.open, guard, CheckedSyntax.new(c_preprocessor, declared))
}

test "each kind of test has its template" {
  expect in_c(mac) == "#if defined(OS_MAC)"
  expect in_c(mac.negated()) == "#if !defined(OS_MAC)"
  expect in_c(debug) == "#if defined(DEBUG)"
  expect in_c(debug.negated()) == "#if !defined(DEBUG)"
  expect in_c(:test(Test { option: 1, value: 0 })) == "#if !defined(DEBUG)"
  expect in_c(:test(Test { option: 1, value: 0, is_equal: false })) == "#if defined(DEBUG)"
}

test "an operator inside another is grouped" {
  expect in_c(:any_of([mac, :all_of([debug, mac.negated()])]))
    == "#if defined(OS_MAC) || (defined(DEBUG) && !defined(OS_MAC))"
}

test "an operator can come before its parts" {
  syntax = Syntax {
    ..c_preprocessor,
    on: "<name>",
    equals: `<name> = "<value>"`,
    all_of: Operator { before: "all(", between: ", ", after: ")" },
    any_of: Operator { before: "any(", between: ", ", after: ")" },
    group: "<guard>",
  }

  guard: Formula = :any_of([mac, :all_of([debug, mac])])
  expect fill_guard("cfg(<guard>)", guard, CheckedSyntax.new(syntax, declared))
    == `cfg(any(OS = "MAC", all(DEBUG, OS = "MAC")))`
}

test "a name or a value that looks like a slot isn't filled" {
  odd = [Option.choice("<value><guard>", ["x", "<name>"])]
  syntax = Syntax { ..c_preprocessor, names: :anything, values: :anything }
  expect fill_guard("<guard>", mac, CheckedSyntax.new(syntax, odd))
    == "defined(<value><guard>_<name>)"
}
