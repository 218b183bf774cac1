// Python counts a line's indent from its last form feed, which would cancel a guard's indent.

import variants { Syntax, c_preprocessor }
import ./languages { python }
import ./reader { terse, with_indentation }
import ./rendering { debug, line_at_fault }

test "a guarded statement can't have a form feed in its indent" {
  line = each("\u{c}b = 2", "  \u{c}b = 2", "\u{c}  b = 2")
  syntax = each(python, with_indentation(terse))
  expect line_at_fault([(debug, "a = 1"), (debug, line)], syntax) == line
  expect line_at_fault([(debug, line)], syntax) == line
  expect line_at_fault([(debug, "a = 1"), (:off("DEBUG"), "a = 2\n{line}")], syntax) == line
  expect line_at_fault(
    [(:all_of([debug, :on("TRACE")]), "a = 1"), (debug, "a = 2\n{line}")],
    syntax,
  ) == line
}

test "a form feed is accepted where it begins no statement" {
  text = each("\u{c}", "\u{c}# x", "f(\n\u{c}1)", "'''\n\u{c}x'''", "b = \\\n\u{c}2", "b =\u{c}2")
  expect line_at_fault([(debug, "a = 1"), (debug, text)], python) is none
}

test "a form feed is accepted where it cancels no guard" {
  text = "a = 1\n\u{c}b = 2"
  expect line_at_fault([(debug, "c = 3"), (:always, text)], python) is none
  expect line_at_fault([(debug, text)], Syntax { ..c_preprocessor, indent: "  " }) is none
}
