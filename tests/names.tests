// Names that look like identifiers, but that a language reads as something else.

import variants { Document, Option, Syntax, SyntaxError }
import ./languages { python, shell }

fn empty_file_with(option: Option, syntax: Syntax) -> Text { Document.new([option]).render(syntax) }

test "the README's Python refuses a name that's a constant" {
  name = each("True", "False", "None", "__debug__")
  option = each(Option.flag(name), :choice(name, ["a", "b"]))
  expect empty_file_with(option, python) fails SyntaxError.unwritable_name(_)
}

test "a reserved word can be a value, or part of a name" {
  expect empty_file_with(
    :choice(each("true", "True_", "Größe"), ["True", "False"]),
    python,
  ) succeeds
}

test "the demo's shell refuses a name that it would cut short" {
  expect empty_file_with(:flag(each("Größe", "é")), shell) fails SyntaxError.unwritable_name(_)
  expect empty_file_with(:choice("_size2", ["groß", "klein"]), shell) succeeds
}
