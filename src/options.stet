// The options that a user declares, and the conditions that name them.

import ./formula { Formula, Test, conjunction, disjunction }
import ./space { Space }

// A flag is on or off, and a choice has exactly one of its values.
pub type Option = flag(Text) | choice(Text, List<Text>)

// `on` and `off` name a flag. `equals` and `differs` name a choice, and then one of its values.
pub type Condition =
  | always
  | on(Text)
  | off(Text)
  | equals(Text, Text)
  | differs(Text, Text)
  | all_of(List<Condition>)
  | any_of(List<Condition>)
  | none_of(List<Condition>)

pub type OptionError =
  | bad_name(Text)
  | repeated_option(Text)
  | repeated_value(Text, Text)
  | no_values(Text)
  | too_many_configurations(Size)
  | nothing_allowed
  | unknown_flag(Text)
  | unknown_choice(Text)
  | unknown_value(Text, Text)

OptionError is Shown {
  fn text(self) -> Text {
    match self {
      :bad_name(name) => "the name \"{name}\" is blank or has a line break"
      :repeated_option(name) => "the option {name} is declared twice"
      :repeated_value(name, value) => "the choice {name} has the value {value} twice"
      :no_values(name) => "the choice {name} has no values"
      :too_many_configurations(limit) =>
        "the options have more than {limit} combinations, which is max_configurations"
      :nothing_allowed => "no configuration is allowed"
      :unknown_flag(name) => "no flag is named {name}"
      :unknown_choice(name) => "no choice is named {name}"
      :unknown_value(name, value) => "the choice {name} has no value {value}"
    }
  }
}

// In a Test, a flag's values are 0 for off and this for on.
pub const flag_on = 1

pub type Options { pub readonly declared: List<Option>, pub readonly space: Space }

pub fn Options.new(declared: [Option], max_configurations: Size) -> Options {
  var names = Set<Text>(), combinations = 1
  for option in declared {
    check_option(option)
    if not names.add(option.label()) { fail OptionError.repeated_option(option.label()) }
    if combinations > max_configurations / option.value_count() {
      fail OptionError.too_many_configurations(max_configurations)
    }

    combinations *= option.value_count()
  }

  Options { declared, space: Space.new(declared.map(option => option.value_count())) }
}

// Looks up the names in a condition.
pub fn Options.resolve(self, condition: Condition) -> Formula fails OptionError {
  match condition {
    :always => :all_of([])
    :on(name) => @flag_test(name)
    :off(name) => @flag_test(name).negated()
    :equals(name, value) => @choice_test(name, value)
    :differs(name, value) => @choice_test(name, value).negated()
    :all_of(parts) => conjunction(parts.map(part => @resolve(part)))
    :any_of(parts) => disjunction(parts.map(part => @resolve(part)))
    :none_of(parts) => conjunction(parts.map(part => @resolve(part).negated()))
  }
}

fn Options.flag_test(self, name: Str) -> Formula {
  for option, each in @declared {
    if each is :flag(label) and label == name { return :test(Test { option, value: flag_on }) }
  }

  fail OptionError.unknown_flag(name)
}

fn Options.choice_test(self, name: Str, wanted: Str) -> Formula {
  for option, each in @declared {
    if each is :choice(label, values) and label == name {
      value = values.find(wanted) else fail OptionError.unknown_value(name, wanted)
      return :test(Test { option, value })
    }
  }

  fail OptionError.unknown_choice(name)
}

internal fn Option.label(self) -> Str {
  match self {
    :flag(name) | :choice(name, _) => name
  }
}

internal fn Option.value_count(self) -> Size {
  match self {
    :flag(_) => 2
    :choice(_, values) => values.size
  }
}

fn check_option(option: Option) {
  check_name(option.label())
  :choice(name, values) = option else return
  if values.is_empty() { fail OptionError.no_values(name) }

  var seen = Set<Text>()
  for value in values {
    check_name(value)
    if not seen.add(value) { fail OptionError.repeated_value(name, value) }
  }
}

// Such a name would leave a hole in its directive, or cut the directive in two.
fn check_name(name: Str) {
  if name.is_blank() or name.has('\n') or name.has('\r') { fail OptionError.bad_name(name) }
}
