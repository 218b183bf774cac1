// Makes random documents, and says what their conditions mean, using none of the package's code.

import random { Rng }
import variants { Condition, Option, Subject, Syntax }

// A configuration is the words that it defines, such as "A" and "OS_MAC".
pub type Configuration = List<Text>

pub fn all_configurations(options: [Option]) -> List<Configuration> {
  var found: List<Configuration> = [[]]
  for option in options {
    found = found.flat_map(words => match option {
      :flag(name) =>
        List<Configuration>.filled_by(2, i => if i == 0 { words } else { words + [name] })
      :choice(name, values) => values.map(value => words + ["{name}_{value}"])
    })
  }

  found
}

// Every way to set the options, including those that give a choice none of its values.
pub fn all_builds(options: [Option], syntax: Syntax) -> List<Configuration> {
  all_configurations(options.flat_map(option => match option {
    :flag(_) => List.filled(1, option)
    :choice(name, values) if can_have_several(name, syntax) =>
      values.map(value => Option.flag("{name}_{value}"))
    :choice(name, values) => [:choice(name, values + ["UNKNOWN"])]
  }))
}

fn can_have_several(choice: Str, syntax: Syntax) -> Bool {
  syntax.can_have_several_values
    or syntax.pairs.any(pair => pair.subject is :value(name, _) and name == choice)
}

pub fn meets(configuration: Configuration, condition: Condition) -> Bool {
  match condition {
    :always => true
    :on(name) => configuration.has(name)
    :off(name) => not configuration.has(name)
    :equals(name, value) => configuration.has("{name}_{value}")
    :differs(name, value) => not configuration.has("{name}_{value}")
    :all_of(parts) => parts.all(part => meets(configuration, part))
    :any_of(parts) => parts.any(part => meets(configuration, part))
    :none_of(parts) => not parts.any(part => meets(configuration, part))
  }
}

// Some names begin others or differ only in case, and choices share values in different orders, so
// a lookup that found the wrong one would show.
pub fn random_options(edit rng: Rng, max_count: Size) -> List<Option> {
  var names: List<Text> = ["A", "AB", "a", "OS", "B", "BITS"]
  var values: List<Text> = ["A", "MAC", "mac", "6", "64"]
  rng.shuffle(edit names)
  names.first_items(rng.below(max_count + 1)).map(name => {
    rng.shuffle(edit values)
    if rng.below(2) == 0 { Option.flag(name) } else { :choice(name, values[..1 + rng.below(5)]) }
  })
}

// Some of the flags and values, in any order.
pub fn random_subjects(edit rng: Rng, options: [Option]) -> List<Subject> {
  var subjects = options.flat_map(option => match option {
    :flag(name) => List.filled(1, Subject.flag(name))
    :choice(name, values) => values.map(value => Subject.value(name, value))
  })

  rng.shuffle(edit subjects)
  subjects.first_items(rng.below(subjects.size + 1))
}

// Half of the documents allow every configuration.
pub fn random_rule(edit rng: Rng, options: [Option]) -> Condition {
  if rng.below(2) == 0 { :always } else { random_condition(edit rng, options, 2) }
}

// Each line's condition is made of a few that the lines share, so neighbors are often related.
pub fn random_conditions(edit rng: Rng, options: [Option]) -> List<Condition> {
  themes = List.filled_by(1 + rng.below(4), _ => random_condition(edit rng, options, rng.below(4)))
  List.filled_by(rng.below(12), _ => {
    var parts = List<Condition>()
    for theme in themes {
      match rng.below(4) {
        0 => parts.push(theme)
        1 => parts.push(:none_of([theme]))
        else => {}
      }
    }

    if rng.below(2) == 0 {
      parts.push(random_condition(edit rng, options, rng.below(3)))
    }

    Condition.all_of(parts)
  })
}

fn random_condition(edit rng: Rng, options: [Option], depth: Size) -> Condition {
  max_depth 4

  kind = rng.below(if depth == 0 { 16 } else { 32 })
  if kind < 15 { return random_test(edit rng, options) }
  if kind == 15 { return :always }

  parts = List.filled_by(rng.below(4), _ => random_condition(edit rng, options, depth - 1))
  match kind {
    16..=22 => :all_of(parts)
    23..=28 => :any_of(parts)
    else => :none_of(parts)
  }
}

fn random_test(edit rng: Rng, options: [Option]) -> Condition {
  option = rng.choice(options) else return :always
  is_negated = rng.below(3) == 0
  match option {
    :flag(name) => if is_negated { :off(name) } else { :on(name) }
    :choice(name, values) => {
      value = values[rng.below(values.size)]
      if is_negated { :differs(name, value) } else { :equals(name, value) }
    }
  }
}
