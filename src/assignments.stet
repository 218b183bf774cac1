// Finds a statement that sets or unsets an option, which would change what the later guards see.

import ./checked_syntax { CheckedSyntax }
import ./guards { fill_choice }
import ./pairs { Pair, all_subjects }
import ./patterns { end_of_match }
import ./syntax { variable_slot }
import ./words { is_name_byte, splits_name }

pub type Assignments {
  forms: List<Form>,
  comparisons: List<Form>,
  variables: Set<List<u8>>,  // What the options' tests read, such as DEBUG and OS_LINUX in C.
  longest_variable: Size,
}

// What comes before and after the variable.
data Form { before: Text, after: Text }

fn Form.new(template: Str) -> Form {
  (before, after) = template.cut_text(variable_slot)
  Form { before, after: after else panic("the syntax has been checked") }
}

pub fn Assignments.new(checked: CheckedSyntax) -> Assignments {
  names = variables_read(checked)
  Assignments {
    forms: checked.syntax.assignments.map(template => Form.new(template)),
    comparisons: checked.syntax.comparisons.map(template => Form.new(template)),
    variables: Set.of(names.map(name => copy name.bytes)),
    longest_variable: names.map(name => name.size).max() else 0,
  }
}

// Says whether the code begins by setting or unsetting an option.
pub fn Assignments.matches(self, code: Str) -> Bool {
  statement = code.trim_prefix("\u{feff}").trim_start()
  @forms.any(form => @begins_with(statement, form))
    and not @comparisons.any(form => @begins_with(statement, form))
}

fn Assignments.begins_with(self, code: [u8], form: Form) -> Bool {
  start = end_of_match(code, 0, form.before) else return false

  // A name needn't be a single word, so each place where it could end is tried.
  for end in start..=min(code.size, start + @longest_variable) {
    if not splits_name(code, end)
        and end_of_match(code, end, form.after) is some(last)
        and not splits_name(code, last)
        and @variables.has(code[start..end]) {
      return true
    }
  }

  false
}

// What the tests of these options read.
fn variables_read(checked: CheckedSyntax) -> List<Text> {
  syntax = checked.syntax
  of_flag = variables_of_template(syntax.on) + variables_of_template(syntax.off)
  of_choice = variables_of_template(syntax.equals) + variables_of_template(syntax.differs)
  all_subjects(checked.options).flat_map(subject => {
    if checked.pair_for(subject) is some(pair) { return variables_of_pair(pair) }
    match subject {
      :flag(name) => of_flag.map(word => word.replace("<name>", name))
      :value(name, value) => of_choice.map(word => fill_choice(word, name, value))
    }
  })
}

// The words of a test's template that have its <name>, or its <value> if it has no <name>.
fn variables_of_template(template: Str) -> List<Text> {
  var words = List<Text>(), start = 0, at = 0
  while at <= template.size {
    rest = template.bytes[at..]
    if ["<name>", "<value>"].first_where(slot => rest.starts_with(slot)) is some(slot) {
      at += slot.size
    } else if rest.first() is some(byte) and is_name_byte(byte) {
      at += 1
    } else {
      words.push(template[start..at])
      at += 1
      start = at
    }
  }

  words.filter(
    word => word.contains(if template.contains("<name>") { "<name>" } else { "<value>" })
  )
}

test variables_of_template {
  "!defined(<name>_<value>)"  => ["<name>_<value>"]
  `[ "$<name>" = <value> ]`   => ["<name>"]
  "env.é_<name> == '<value>'" => ["é_<name>"]
  "defined(__<value>__)"      => ["__<value>__"]
  ""                          => []
}

// With no list, nothing shows which words are variables, so all of them count, even a quoted one,
// as in "$LOG".
fn variables_of_pair(pair: Pair) -> List<Text> {
  listed = pair.variables else return words_in(pair.test) + words_in(pair.opposite)

  // A blank one would be found in every #define.
  listed.filter(name => not name.is_blank())
}

// A word that a dot joins to the one before it is a member of that, and is given by its whole path.
fn words_in(text: Str) -> List<Text> {
  var words = List<Text>(), start = 0, at = 0
  while at < text.size {
    var end = at
    while text.get(end) is some(byte) and is_name_byte(byte) { end += 1 }
    if end > at { words.push(text[start..end]) }
    if end == at or text.get(end) != '.' { start = end + 1 }
    at = end + 1
  }

  words
}

test words_in {
  "!defined(NDEBUG)"        => ["defined", "NDEBUG"]
  `[ "$LOG" = debug ]`      => ["LOG", "debug"]
  "os.name.startswith('p')" => ["os", "os.name", "os.name.startswith", "p"]
  "a. b or .c or Größe"     => ["a", "b", "or", "c", "or", "Größe"]
}
