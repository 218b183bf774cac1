// Finds a statement that sets or unsets an option, which would change what the later guards see.

import ./options { Option }
import ./pairs { Pairs }
import ./patterns { end_of_match }
import ./syntax { Syntax, variable_slot }
import ./words { splits_name }

pub type Assignments {
  forms: List<Form>,
  comparisons: List<Form>,
  variables: Set<List<u8>>,  // What the options' tests read, such as DEBUG and OS_LINUX in C.
  longest_variable: Size,
}

// What comes before and after the variable.
data Form { before: Text, after: Text }

fn Form.new(template: Str) -> Form {
  (before, after) = template.cut_text(variable_slot)
  Form { before, after: after else panic("the syntax has been checked") }
}

pub fn Assignments.new(options: [Option], own: Pairs, syntax: Syntax) -> Assignments {
  names = syntax.variables_of(options, own)
  Assignments {
    forms: syntax.assignments.map(template => Form.new(template)),
    comparisons: syntax.comparisons.map(template => Form.new(template)),
    variables: Set.of(names.map(name => copy name.bytes)),
    longest_variable: names.map(name => name.size).max() else 0,
  }
}

// Says whether the code begins by setting or unsetting an option.
pub fn Assignments.matches(self, code: Str) -> Bool {
  statement = code.trim_prefix("\u{feff}").trim_start()
  @forms.any(form => @begins_with(statement, form))
    and not @comparisons.any(form => @begins_with(statement, form))
}

fn Assignments.begins_with(self, code: [u8], form: Form) -> Bool {
  start = end_of_match(code, 0, form.before) else return false

  // A name needn't be a single word, so each place where it could end is tried.
  for end in start..=min(code.size, start + @longest_variable) {
    if not splits_name(code, end)
        and end_of_match(code, end, form.after) is some(last)
        and not splits_name(code, last)
        and @variables.has(code[start..end]) {
      return true
    }
  }

  false
}
