// Spells a guard in a syntax.

import ./checked_syntax { CheckedSyntax }
import ./formula { Formula, Test }
import ./grouping { group_operator, group_test, has_operator }
import ./options { flag_on }
import ./pairs { Subject, subject_of }
import ./syntax { Operator, Syntax }

// Fills the <guard> of a template. The guard has no empty all_of or any_of in it.
pub fn fill_guard(template: Str, guard: Formula, checked: CheckedSyntax) -> Text {
  template.replace("<guard>", spell(guard, checked))
}

fn spell(guard: Formula, checked: CheckedSyntax) -> Text {
  match guard {
    :test(test) => spell_test(test, checked)
    :all_of(parts) => spell_parts(checked.syntax.all_of, parts, checked)
    :any_of(parts) => spell_parts(checked.syntax.any_of, parts, checked)
  }
}

fn spell_parts(operator: Operator, parts: [Formula], checked: CheckedSyntax) -> Text {
  require not parts.is_empty()

  written = parts.map(part => spell_operand(part, checked))
  "{operator.before}{written.join(operator.between)}{operator.after}"
}

fn spell_operand(part: Formula, checked: CheckedSyntax) -> Text {
  syntax = checked.syntax
  text = spell(part, checked)
  match part {
    :test(test) => if may_have_operator(test, checked) { group_test(text, syntax) } else { text }
    :all_of(_) => group_operator(text, syntax.all_of, syntax)
    :any_of(_) => group_operator(text, syntax.any_of, syntax)
  }
}

// A pair's text always may. In a template, a slot is part of its word, whatever fills it.
fn may_have_operator(test: Test, checked: CheckedSyntax) -> Bool {
  subject = subject_of(test, checked.options)
  if checked.pair_for(subject) is not none { return true }
  template = template_for(subject, test, checked.syntax)
  has_operator(fill_choice(template, "name", "value"), checked.syntax)
}

pub fn spell_test(test: Test, checked: CheckedSyntax) -> Text {
  subject = subject_of(test, checked.options)
  if checked.pair_for(subject) is some(pair) {
    return if affirms(subject, test) { pair.test } else { pair.opposite }
  }

  template = template_for(subject, test, checked.syntax)
  match subject {
    :flag(name) => template.replace("<name>", name)
    :value(name, value) => fill_choice(template, name, value)
  }
}

fn template_for(subject: Subject, test: Test, syntax: Syntax) -> Str {
  match subject {
    :flag(_) => if affirms(subject, test) { syntax.on } else { syntax.off }
    :value(_, _) => if affirms(subject, test) { syntax.equals } else { syntax.differs }
  }
}

// Whether the test says that the flag is on, or that the choice has the value.
fn affirms(subject: Subject, test: Test) -> Bool {
  if subject is :flag(_) { (test.value == flag_on) == test.is_equal } else { test.is_equal }
}

// Filling one slot after the other would mistake a "<value>" in the name for a slot.
pub fn fill_choice(template: Str, name: Str, value: Str) -> Text {
  template.split_text("<name>").map(part => part.replace("<value>", value)).join(name)
}
