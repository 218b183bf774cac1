// The options that a user declares, and the conditions that name them.

import ./formula { Formula, Test, conjunction, disjunction }
import ./meaning {
  Setting, are_options, count_of, is_configuration, is_declared, is_option, meets, name_of,
}
import ./numbering { number_with, product, product_grows_with }
import ./space { Space, has_combination }
import ./spelling { is_blank_or_multiline }

// A flag is on or off, and a choice has exactly one of its values.
pub type Option = flag(Text) | choice(Text, List<Text>)

// `on` and `off` name a flag. `equals` and `differs` name a choice, and then one of its values.
pub type Condition =
  | always
  | on(Text)
  | off(Text)
  | equals(Text, Text)
  | differs(Text, Text)
  | all_of(List<Condition>)
  | any_of(List<Condition>)
  | none_of(List<Condition>)

pub type OptionError =
  | bad_name(Text)
  | bad_message(Text)
  | repeated_option(Text)
  | repeated_value(Text, Text)
  | no_values(Text)
  | too_many_configurations(Size)
  | nothing_allowed
  | unknown_flag(Text)
  | unknown_choice(Text)
  | unknown_value(Text, Text)

OptionError is Shown {
  fn text(self) -> Text {
    match self {
      :bad_name(name) => "the name \"{name}\" is blank or has a line break"
      :bad_message(message) => "the message \"{message}\" is blank or has a line break"
      :repeated_option(name) => "the option {name} is declared twice"
      :repeated_value(name, value) => "the choice {name} has the value {value} twice"
      :no_values(name) => "the choice {name} has no values"
      :too_many_configurations(limit) =>
        "the options have more than {limit} combinations, which is max_configurations"
      :nothing_allowed => "no configuration is allowed"
      :unknown_flag(name) => "no flag is named {name}"
      :unknown_choice(name) => "no choice is named {name}"
      :unknown_value(name, value) => "the choice {name} has no value {value}"
    }
  }
}

// In a Test, a flag's values are 0 for off and this for on.
pub const flag_on = 1

pub type Options { pub readonly declared: List<Option>, pub readonly space: Space }
  claim are_options(@declared) and @space.value_counts() == @declared.map(count_of)

pub fn Options.new(declared: [Option], max_configurations: Size) -> Options {
  spec counts = declared.map(count_of)

  claim succeeds == (are_options(declared) and product(counts) <= max_configurations)
  claim if succeeds { result.declared == declared }

  if max_configurations == 0 { fail OptionError.too_many_configurations(0) }

  var names = Set<Text>(), combinations = 1
  for at, option in declared {
    invariant are_options(declared[..at])
    invariant every name: Text {
      names.has(name) == any earlier in 0..at { name_of(declared[earlier]) == name }
    }

    invariant combinations == product(counts[..at]) and combinations <= max_configurations

    check_option(option)
    if not names.add(option.label()) { fail OptionError.repeated_option(option.label()) }
    if combinations > max_configurations / option.value_count() {
      proof product_grows_with(counts, at + 1)
      fail OptionError.too_many_configurations(max_configurations)
    }

    combinations *= option.value_count()
  }

  Options { declared, space: Space.new(declared.map(option => option.value_count())) }
}

// The setting that a Test's value stands for.
pub spec fn setting_of(option: Option, value: Int) -> Setting {
  match option {
    :flag(name) => :flag(name, value == flag_on)
    :choice(name, values) => :choice(name, values.get(value) else "")
  }
}

// The configuration that has this number.
pub spec fn Options.configuration(self, number: Int) -> [Setting] {
  claim result.size == @declared.size
  claim every at, option in @declared {
    result[at] == setting_of(option, @space.value_in(number, at))
  }

  range_list(0, @declared.size).map(at => setting_of(@declared[at], @space.value_in(number, at)))
}

// Each number is a configuration of the declared options.
pub proof fn is_a_configuration(options: Options, number: Int) {
  require 0 <= number < options.space.size
  claim is_configuration(options.configuration(number), options.declared)
}

spec fn value_of(setting: Setting, option: Option) -> Int {
  match setting {
    :flag(_, is_on) => if is_on { flag_on } else { 0 }
    :choice(_, value) => if option is :choice(_, values) { values.find(value) else 0 } else { 0 }
  }
}

spec fn values_of(settings: [Setting], declared: [Option]) -> [Int] {
  range_list(0, min(settings.size, declared.size)).map(at => value_of(settings[at], declared[at]))
}

// Each configuration of the declared options has a number.
pub proof fn has_a_number(options: Options, settings: [Setting]) {
  require is_configuration(settings, options.declared)
  claim any number in 0..options.space.size { options.configuration(number) == settings }

  values = values_of(settings, options.declared)
  has_combination(options.space, values)
  prove options.configuration(number_with(values, options.space.value_counts())) == settings
}

// Whether a formula holds in just the configurations that meet the condition.
pub spec fn Options.stands_for(self, formula: Formula, condition: Condition) -> Bool {
  every c in 0..@space.size {
    @space.holds(formula, c) == meets(@configuration(c), condition)
  }
}

// Looks up the names in a condition.
pub fn Options.resolve(self, condition: Condition) -> Formula fails OptionError {
  claim succeeds == is_declared(condition, @declared)
  claim if succeeds { @stands_for(result, condition) }

  match condition {
    :always => :all_of([])
    :on(name) => @flag_test(name)
    :off(name) => @flag_test(name).negated()
    :equals(name, value) => @choice_test(name, value)
    :differs(name, value) => @choice_test(name, value).negated()
    :all_of(parts) => conjunction(@resolve_each(parts))
    :any_of(parts) => disjunction(@resolve_each(parts))
    :none_of(parts) => disjunction(@resolve_each(parts)).negated()
  }
}

fn Options.resolve_each(self, conditions: [Condition]) -> List<Formula> fails OptionError {
  claim succeeds == every condition in conditions { is_declared(condition, @declared) }
  claim if succeeds {
    result.size == conditions.size
      and every at, formula in result { @stands_for(formula, conditions[at]) }
  }

  var formulas = List<Formula>()
  for condition in conditions { formulas.push(@resolve(condition)) }
  formulas
}

fn Options.flag_test(self, name: Str) -> Formula {
  claim succeeds == is_declared(:on(name), @declared)
  claim if succeeds { @stands_for(result, :on(name)) }

  for option, each in @declared {
    if each is :flag(label) and label == name { return :test(Test { option, value: flag_on }) }
  }

  fail OptionError.unknown_flag(name)
}

fn Options.choice_test(self, name: Str, wanted: Str) -> Formula {
  claim succeeds == is_declared(:equals(name, wanted), @declared)
  claim if succeeds { @stands_for(result, :equals(name, wanted)) }

  for option, each in @declared {
    if each is :choice(label, values) and label == name {
      value = values.find(wanted) else fail OptionError.unknown_value(name, wanted)
      return :test(Test { option, value })
    }
  }

  fail OptionError.unknown_choice(name)
}

internal fn Option.label(self) -> Str {
  match self {
    :flag(name) | :choice(name, _) => name
  }
}

internal fn Option.value_count(self) -> Size {
  match self {
    :flag(_) => 2
    :choice(_, values) => values.size
  }
}

fn check_option(option: Option) {
  claim succeeds == is_option(option)

  check_name(option.label())
  :choice(name, values) = option else return
  if values.is_empty() { fail OptionError.no_values(name) }

  var seen = Set<Text>()
  for at, value in values {
    invariant every text: Text { seen.has(text) == values[..at].has(text) }

    check_name(value)
    if not seen.add(value) { fail OptionError.repeated_value(name, value) }
  }
}

fn check_name(name: Str) {
  if is_blank_or_multiline(name) { fail OptionError.bad_name(name) }
}
