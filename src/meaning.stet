// What the user's options and conditions mean, by their names. The package's claims are worded in
// these terms, which share nothing with the code that numbers and looks up the options.

import ./options { Condition, Option }
import ./pairs { Pair, Subject }
import ./requirements { Requirement }

// A flag that's on or off, or a choice and its value. A configuration is a list of these.
pub type Setting = flag(Text, Bool) | choice(Text, Text)

pub spec fn is_setting_of(setting: Setting, option: Option) -> Bool {
  match option {
    :flag(name) => setting is :flag(label, _) and label == name
    :choice(name, values) =>
      setting is :choice(label, value) and label == name and values.has(value)
  }
}

// Whether there's one setting for each option, in the order that they're declared.
pub spec fn is_configuration(settings: [Setting], declared: [Option]) -> Bool {
  settings.size == declared.size
    and every at, option in declared { is_setting_of(settings[at], option) }
}

pub spec fn meets(configuration: [Setting], condition: Condition) -> Bool {
  match condition {
    :always => true
    :on(name) => configuration.has(:flag(name, true))
    :off(name) => not configuration.has(:flag(name, true))
    :equals(name, value) => configuration.has(:choice(name, value))
    :differs(name, value) => not configuration.has(:choice(name, value))
    :all_of(parts) => every part in parts { meets(configuration, part) }
    :any_of(parts) => any part in parts { meets(configuration, part) }
    :none_of(parts) => every part in parts { not meets(configuration, part) }
  }
}

// Whether each flag, choice and value in a condition has been declared.
pub spec fn is_declared(condition: Condition, declared: [Option]) -> Bool {
  match condition {
    :always => true
    :on(name) | :off(name) => any option in declared { is_setting_of(:flag(name, true), option) }
    :equals(name, value) | :differs(name, value) => any option in declared {
      is_setting_of(:choice(name, value), option)
    }
    :all_of(parts) | :any_of(parts) | :none_of(parts) => every part in parts {
      is_declared(part, declared)
    }
  }
}

pub spec fn name_of(option: Option) -> Str {
  match option {
    :flag(name) | :choice(name, _) => name
  }
}

pub spec fn count_of(option: Option) -> Size {
  if option is :choice(_, values) { values.size } else { 2 }
}

spec fn is_one_line(text: Str) -> Bool {
  not text.is_blank() and not text.has('\n') and not text.has('\r')
}

pub spec fn is_option(option: Option) -> Bool {
  is_one_line(name_of(option))
    and if option is :choice(_, values) {
      values.size > 0
        and every at, value in values { is_one_line(value) and not values[..at].has(value) }
    }
}

// Whether these options make sense, and have different names.
pub spec fn are_options(declared: [Option]) -> Bool {
  every at, option in declared {
    is_option(option) and every earlier in 0..at { name_of(declared[earlier]) != name_of(option) }
  }
}

pub spec fn is_requirement(requirement: Requirement, declared: [Option]) -> Bool {
  is_declared(requirement.condition, declared) and is_one_line(requirement.message)
}

pub spec fn condition_of(subject: Subject) -> Condition {
  match subject {
    :flag(name) => :on(name)
    :value(name, value) => :equals(name, value)
  }
}

// Whether each pair is for a different flag or value that's declared, and has texts of one line.
pub spec fn are_pairs(given: [Pair], declared: [Option]) -> Bool {
  every at, pair in given {
    is_declared(condition_of(pair.subject), declared)
      and is_one_line(pair.test)
      and is_one_line(pair.opposite)
      and every earlier in 0..at { given[earlier].subject != pair.subject }
  }
}

pub spec fn meets_all(configuration: [Setting], requirements: [Requirement]) -> Bool {
  every requirement in requirements { meets(configuration, requirement.condition) }
}

// Whether these settings give the option exactly one of its values. A flag always has one.
pub spec fn has_one_value(settings: [Setting], option: Option) -> Bool {
  :choice(name, values) = option else return true
  any at in 0..values.size {
    every other, value in values { settings.has(:choice(name, value)) == (other == at) }
  }
}

// The message for the first choice that has none of its values, or several.
pub spec fn first_bad_choice(settings: [Setting], declared: [Option]) -> List<u8>? {
  claim (result is none) == every option in declared { has_one_value(settings, option) }

  last = try declared.last()
  if first_bad_choice(settings, declared[..declared.size - 1]) is some(earlier) { return earlier }
  :choice(name, values) = last else return none
  if has_one_value(settings, last) { return none }
  name.bytes + " must be exactly one of ".bytes + values.join(", ")
}

// The message of the first requirement that isn't met.
pub spec fn first_unmet(settings: [Setting], requirements: [Requirement]) -> List<u8>? {
  claim (result is none) == meets_all(settings, requirements)

  last = try requirements.last()
  if first_unmet(settings, requirements[..requirements.size - 1]) is some(earlier) {
    return earlier
  }

  if meets(settings, last.condition) { none } else { last.message.bytes }
}

// A line as the user added it.
pub spec data Tagged { condition: Condition, text: List<u8> }

// The lines of a text. An empty text is one empty line.
pub spec fn lines_of(text: [u8]) -> List<List<u8>> {
  if text.size == 0 { [[]] } else { text.line_list() }
}

// The lines that are tagged for a configuration, in their order.
pub spec fn lines_for(configuration: [Setting], added: [Tagged]) -> List<List<u8>> {
  added.filter(line => meets(configuration, line.condition)).map(line => line.text)
}
