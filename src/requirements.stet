// What a configuration has to meet to be allowed.

import bitset { BitSet }
import ./formula { Formula }
import ./meaning { is_declared, is_requirement }
import ./options { Condition, OptionError, Options }
import ./space { Space }
import ./spelling { is_blank_or_multiline }

// The checks give the message, such as "ASAN needs DEBUG", to a build that doesn't meet the
// condition.
pub data Requirement { condition: Condition, message: Text }

// A requirement, with the names in its condition looked up.
pub data Rule { condition: Formula, message: Text }

pub spec fn are_rules_for(options: Options, rules: [Rule], requirements: [Requirement]) -> Bool {
  rules.size == requirements.size and every at, rule in rules {
    rule.message == requirements[at].message
      and is_declared(requirements[at].condition, options.declared)
      and options.stands_for(rule.condition, requirements[at].condition)
  }
}

pub fn rules_for(options: Options, requirements: [Requirement]) -> List<Rule> fails OptionError {
  claim succeeds == every each in requirements { is_requirement(each, options.declared) }
  claim if succeeds { are_rules_for(options, result, requirements) }

  var rules = List<Rule>()
  for requirement in requirements {
    message = requirement.message
    if is_blank_or_multiline(message) { fail :bad_message(message) }
    rules.push(Rule { condition: options.resolve(requirement.condition), message })
  }

  rules
}

// Returns the configurations that meet every rule.
pub fn allowed_by(space: Space, rules: [Rule]) -> BitSet {
  claim every c: Int {
    result.has(c)
      == (0 <= c < space.size and every rule in rules { space.holds(rule.condition, c) })
  }

  var allowed = space.everything()
  for rule in rules { allowed = space.select(rule.condition, allowed) }
  allowed
}
