// The checks that stop a build whose options aren't an allowed configuration.

import ./formula { Formula, Test, conjunction, disjunction }
import ./options { Option }
import ./requirements { Rule }
import ./simplify { simplify }
import ./space { Space }
import ./steps { Branching, Step, open_count }
import ./syntax { message_slot }

// A build stops with the message if it has passed the earlier checks, and the guard holds.
pub data Check { guard: Formula, message: Text }

// Returns a check for each choice. A build can always leave a choice unset, so each is needed.
pub fn choice_checks(declared: [Option], can_have_several: Bool) -> List<Check> {
  var checks = List<Check>()
  for option, each in declared {
    :choice(name, values) = each else continue
    tests = List.filled_by(values.size, value => Formula.test(Test { option, value }))
    has_none = disjunction(tests).negated()
    checks.push(Check {
      guard: if can_have_several { disjunction([has_none, at_least_two(tests)]) } else { has_none },
      message: "{name} must be exactly one of {values.join(", ")}",
    })
  }

  checks
}

// Either each half has one, or a half has two. That takes n log n tests, where a list of all the
// pairs would take n squared.
fn at_least_two(tests: [Formula]) -> Formula {
  if tests.size < 2 { return :any_of([]) }

  left = tests[..tests.size / 2]
  right = tests[tests.size / 2..]
  in_both = conjunction([disjunction(left), disjunction(right)])
  disjunction([in_both, at_least_two(left), at_least_two(right)])
}

// These follow the checks of the choices, so only configurations pass those and come to them. A
// rule that follows from the earlier ones needs no check.
pub fn rule_checks(space: Space, rules: [Rule]) -> List<Check> {
  var checks = List<Check>(), passing = space.everything()
  for rule in rules {
    if space.holds_throughout(rule.condition, passing) { continue }
    guard = simplify(space, rule.condition.negated(), passing)
    checks.push(Check { guard, message: rule.message })
    passing = space.select(rule.condition, passing)
  }

  checks
}

// Each check is a later branch of the one before it, if the syntax has any such branch. So a
// preprocessor that reads on after an error reaches no second stop.
pub fn chain_of(checks: [Check], stop: Str, branching: Branching) -> List<Step> {
  claim open_count(result) == 0 and every step in result { branching.allows(step) }

  var steps = List<Step>(), depth: Size = 0
  for check in checks {
    invariant open_count(steps) == depth

    if depth == 0 {
      steps.push(:open(check.guard))
      depth = 1
    } else if branching.has_else_if {
      steps.push(:else_if(check.guard))
    } else if branching.has_otherwise {
      steps.extend([:otherwise, :open(check.guard)])
      depth += 1
    } else {
      steps.extend([:close, :open(check.guard)])
    }

    steps.append(stop_lines(stop, check.message).map(line => Step.line(line)))
  }

  steps + List.filled(depth, Step.close)
}

fn stop_lines(stop: Str, message: Str) -> List<Text> {
  stop.split('\n').map(line => line.trim_suffix("\r").replace(message_slot, message))
}
