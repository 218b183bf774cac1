// The reasons why a syntax is refused.

import ./pairs { Subject }

pub type SyntaxError =
  | no_guard_slot(Text)
  | no_variable_slot(Text)
  | blank_otherwise
  | no_end_of_section
  | no_end_of_line
  | empty_mark
  | same_directives(Text)
  | same_operators
  | no_grouping
  | unwritable_name(Text)
  | unwritable_value(Text, Text)
  | no_test_for(Text)
  | ambiguous_test(Text)
  | undeclared_pair(Subject)
  | repeated_pair(Subject)
  | bad_pair(Subject)
  | overrunning_pair(Subject, Overrun)
  | no_stop
  | no_message_slot(Text)
  | unwritable_message(Text)

SyntaxError is Shown {
  fn text(self) -> Text {
    match self {
      :no_guard_slot(template) => "the template \"{template}\" has no <guard>"
      :no_variable_slot(template) => "the template \"{template}\" has no <variable>"
      :blank_otherwise => "the syntax's otherwise is blank, and should be none if there isn't one"
      :no_end_of_section => "the syntax needs a close or an indent, to show where a section ends"
      :no_end_of_line => "the syntax's newline is empty"
      :empty_mark => "the syntax has an empty mark, such as for a comment, span or escape"
      :same_directives(template) => "the syntax writes two different directives as {template}"
      :same_operators => "the syntax writes all_of and any_of in the same way"
      :no_grouping => "the syntax needs a group, to show where an operator inside another ends"
      :unwritable_name(name) => "the syntax can't write the name {name}"
      :unwritable_value(name, value) => "the syntax can't write the value {value} of {name}"
      :no_test_for(name) => "the syntax lacks a template to test the option {name}"
      :ambiguous_test(test) => "the syntax writes two different tests as {test}"
      :undeclared_pair(subject) => "the syntax has a pair for {subject}, which isn't declared"
      :repeated_pair(subject) => "the syntax has two pairs for {subject}"
      :bad_pair(subject) => "the pair for {subject} has a text that's blank or has a line break"
      :overrunning_pair(subject, overrun) =>
        "the pair for {subject} has a text that {overrun.description}"
      :no_stop => "the document asks for checks, and the syntax has no stop"
      :no_message_slot(template) => "the template \"{template}\" has no <message>"
      :unwritable_message(message) => "the syntax can't write the message {message}"
    }
  }
}

// How a text would take in what's written after it.
pub table Overrun | description: Str {
  line_comment    | "has a comment to the end of the line"
  open_comment    | "leaves a comment open"
  open_string     | "leaves a string open"
  continuation    | "ends with a continuation"
}
