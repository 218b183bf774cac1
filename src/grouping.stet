// Keeps a part of a guard together inside an operator. The syntax's group does that. If the group
// adds nothing, the `before` and `after` of an operator that has both take its place.

import ./patterns { has_whole }
import ./syntax { Operator, Syntax }
import ./syntax_error { SyntaxError }

pub fn can_group(syntax: Syntax) -> Bool {
  has_group(syntax) or is_enclosed(syntax.all_of) or is_enclosed(syntax.any_of)
}

// `text` is several parts, joined by `operator`. Languages differ on which operator binds tighter,
// so every inner one is kept together.
pub fn group_operator(text: Str, operator: Operator, syntax: Syntax) -> Text fails SyntaxError {
  if has_group(syntax) or is_enclosed(operator) { return syntax.group.replace("<guard>", text) }

  // Inside the other operator's all( ), "a, b" would become that operator. So would "a,b", which is
  // why the spaces are trimmed.
  if syntax.all_of.between.trim() == syntax.any_of.between.trim() { fail :no_grouping }
  enclose(text, syntax)
}

// `text` is a single test, which may have operators of its own.
pub fn group_test(text: Str, syntax: Syntax) -> Text {
  if has_group(syntax) { return syntax.group.replace("<guard>", text) }

  // With only prefix forms, such as all(a, b) and any(a, b), nothing can bind to a part of it. This
  // only saves brackets, as any(a) means a. So it needn't catch forms that differ in their spaces.
  if syntax.all_of.between == syntax.any_of.between { return text }
  enclose(text, syntax)
}

fn enclose(text: Str, syntax: Syntax) -> Text {
  around = if is_enclosed(syntax.any_of) { syntax.any_of } else { syntax.all_of }
  "{around.before}{text}{around.after}"
}

fn has_group(syntax: Syntax) -> Bool { syntax.group.trim() != "<guard>" }

fn is_enclosed(operator: Operator) -> Bool {
  not operator.before.is_blank() and not operator.after.is_blank()
}

pub fn has_operator(text: Str, syntax: Syntax) -> Bool {
  has_whole(text, mark_of(syntax.all_of, syntax.any_of))
    or has_whole(text, mark_of(syntax.any_of, syntax.all_of))
}

// What shows that a text has this operator. The comma of all(a, b) doesn't, if any(a, b) has it
// too.
fn mark_of(operator: Operator, other: Operator) -> Str {
  is_prefix = is_enclosed(operator) and operator.between == other.between
  if is_prefix { operator.before } else { operator.between }
}
