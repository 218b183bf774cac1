// The checks that stop a build whose options aren't an allowed configuration.

import ./builds {
  Build, after_closes, after_directives, after_lines, same_conditions_met, same_formulas_hold,
}
import ./formula { Formula, Test, conjunction, disjunction }
import ./meaning { first_bad_choice, first_unmet, has_one_value }
import ./options { Option, Options }
import ./requirements { Requirement, Rule, are_rules_for }
import ./simplify { simplify }
import ./space { Space }
import ./steps { Branching, Step, is_active, is_waiting, open_count, states_after }
import ./syntax { Syntax, message_slot }
import ./syntax_error { SyntaxError }

// A build stops with the message if it has passed the earlier checks, and the guard holds.
pub data Check { guard: Formula, message: Text }

// The message of the first check whose guard holds.
pub spec fn first_message(build: Build, checks: [Check]) -> Text? {
  claim if result is some(message) {
    any check in checks { check.message == message }
  }

  last = try checks.last()
  if first_message(build, checks[..checks.size - 1]) is some(earlier) { return earlier }
  if build.holds(last.guard) { last.message } else { none }
}

pub proof fn first_of_both(build: Build, earlier: [Check], later: [Check]) {
  claim first_message(build, earlier + later)
    == (first_message(build, earlier) else first_message(build, later))

  if later.size > 0 { first_of_both(build, earlier, later[..later.size - 1]) }
}

// Returns a check for each choice. A build can always leave a choice unset, so each is needed.
pub fn choice_checks(declared: [Option], syntax: Syntax) -> List<Check> {
  claim every build: Build {
    if build.can_be(declared, syntax) {
      first_message(build, result) == first_bad_choice(build.settings, declared)
    }
  }

  var checks = List<Check>()
  for option, each in declared {
    invariant every build: Build {
      if build.can_be(declared, syntax) {
        first_message(build, checks) == first_bad_choice(build.settings, declared[..option])
      }
    }

    :choice(name, values) = each else continue
    tests = List.filled_by(values.size, value => Formula.test(Test { option, value }))
    prove every build: Build {
      if build.declared == declared {
        every value, test in tests {
          build.holds(test) == build.settings.has(:choice(name, values[value]))
        }
      }
    }

    has_none = disjunction(tests).negated()
    can_have_several = can_have_several_values(name, syntax)
    guard = if can_have_several { disjunction([has_none, at_least_two(tests)]) } else { has_none }
    prove every build: Build {
      if build.can_be(declared, syntax) {
        build.holds(guard) != has_one_value(build.settings, each)
      }
    }

    checks.push(Check { guard, message: "{name} must be exactly one of {values.join(", ")}" })
  }

  checks
}

// A pair needn't read what the tests of the choice's other values do, so both could be true.
fn can_have_several_values(choice: Str, syntax: Syntax) -> Bool {
  syntax.can_have_several_values
    or syntax.pairs.any(pair => pair.subject is :value(name, _) and name == choice)
}

// Either each half has one, or a half has two. That takes n log n tests, where a list of all the
// pairs would take n squared.
fn at_least_two(tests: [Formula]) -> Formula {
  claim every build: Build {
    build.holds(result)
      == any j in 0..tests.size, i in 0..j { build.holds(tests[i]) and build.holds(tests[j]) }
  }

  if tests.size < 2 { return :any_of([]) }

  left = tests[..tests.size / 2]
  right = tests[tests.size / 2..]
  in_both = conjunction([disjunction(left), disjunction(right)])
  disjunction([in_both, at_least_two(left), at_least_two(right)])
}

// The message of the first rule that a configuration doesn't meet.
spec fn first_broken(space: Space, rules: [Rule], c: Int) -> Text? {
  last = try rules.last()
  if first_broken(space, rules[..rules.size - 1], c) is some(earlier) { return earlier }
  if space.holds(last.condition, c) { none } else { last.message }
}

pub proof fn same_message(build: Build, options: Options, rules: [Rule], required: [Requirement]) {
  require build.declared == options.declared and are_rules_for(options, rules, required)
  require build.is_numbered(options.space, build.number(options.space))
  claim first_broken(options.space, rules, build.number(options.space))
    == first_unmet(build.settings, required)

  if required.last() is some(last) {
    same_message(build, options, rules[..rules.size - 1], required[..required.size - 1])
    same_conditions_met(build, options, build.number(options.space), last.condition)
  }
}

// These follow the checks of the choices, so only configurations pass those and come to them. A
// rule that follows from the earlier ones needs no check.
pub fn rule_checks(space: Space, rules: [Rule]) -> List<Check> {
  claim every build: Build {
    if build.is_numbered(space, build.number(space)) {
      first_message(build, result) == first_broken(space, rules, build.number(space))
    }
  }

  var checks = List<Check>(), passing = space.everything()
  for at, rule in rules {
    invariant every c in 0..space.size {
      passing.has(c) == (first_broken(space, rules[..at], c) is none)
    }

    if space.holds_throughout(rule.condition, passing) { continue }
    guard = simplify(space, rule.condition.negated(), passing)
    prove every build: Build {
      if build.is_numbered(space, build.number(space)) {
        build.holds(guard) == space.holds(guard, build.number(space))
      }
    } by {
      same_formulas_hold(build, space, build.number(space), guard)
    }

    checks.push(Check { guard, message: rule.message })
    passing = space.select(rule.condition, passing)
  }

  checks
}

// Whether a build gets the lines of this stop first. It may get others only after those, and only
// if the syntax has no later branch.
pub spec fn is_stopped_by(got: [Text], lines: [Text], branching: Branching) -> Bool {
  got == lines
    or (not branching.has_else_if
      and not branching.has_otherwise
      and lines.size <= got.size
      and got[..lines.size] == lines)
}

// Each check is a later branch of the one before it, if the syntax has any such branch. So a
// preprocessor that reads on after an error reaches no second stop.
pub fn chain_of(checks: [Check], stop: Str, branching: Branching) -> List<Step> {
  claim open_count(result) == 0 and every step in result { branching.allows(step) }
  claim every build: Build, space: Space { build.states(space, result).is_empty() }

  claim every build: Build, space: Space {
    match first_message(build, checks) {
      none => build.gets(space, result).is_empty()
      some(message) =>
        is_stopped_by(build.gets(space, result), stop_lines(stop, message), branching)
    }
  }

  var steps = List<Step>(), depth: Size = 0
  for at, check in checks {
    invariant open_count(steps) == depth and (depth == 0) == (at == 0)
    invariant branching.has_else_if or branching.has_otherwise or depth <= 1
    invariant every build: Build, space: Space { build.states(space, steps).size == depth }
    invariant every build: Build, space: Space {
      if at > 0 and (branching.has_else_if or branching.has_otherwise) {
        is_waiting(build.states(space, steps)) == (first_message(build, checks[..at]) is none)
      }
    }

    invariant every build: Build, space: Space {
      match first_message(build, checks[..at]) {
        none => build.gets(space, steps).is_empty()
        some(message) =>
          is_stopped_by(build.gets(space, steps), stop_lines(stop, message), branching)
      }
    }

    spec before = steps

    if depth == 0 {
      steps.push(:open(check.guard))
      depth = 1
    } else if branching.has_else_if {
      steps.push(:else_if(check.guard))
    } else if branching.has_otherwise {
      steps.extend([:otherwise, :open(check.guard)])
      depth += 1
    } else {
      steps.extend([:close, :open(check.guard)])
    }

    prove steps == before + steps[before.size..]
    prove every build: Build, space: Space {
      build.gets(space, steps) == build.gets(space, before)
    } by {
      after_directives(build, space, before, steps[before.size..])
    }

    prove every build: Build, space: Space {
      states = build.states(space, steps)
      is_reached = first_message(build, checks[..at]) is none
        or not (branching.has_else_if or branching.has_otherwise)
      states.size == depth
        and is_active(states) == (is_reached and build.holds(check.guard))
        and is_waiting(states) == (is_reached and not build.holds(check.guard))
    } by {
      unfold states_after(space, steps.map(step => build.decides(step)), 0) 2
    }

    lines = stop_lines(stop, check.message)
    spec opened = steps
    steps.append(lines.map(line => Step.line(line)))
    prove every build: Build, space: Space {
      build.states(space, steps) == build.states(space, opened)
        and build.gets(space, steps)
          == build.gets(space, opened)
            + if is_active(build.states(space, opened)) { lines } else { [] }
    } by {
      after_lines(build, space, opened, lines)
    }
  }

  closes = List.filled(depth, Step.close)
  prove every build: Build, space: Space {
    build.gets(space, steps + closes) == build.gets(space, steps)
      and build.states(space, steps + closes).is_empty()
  } by {
    after_closes(build, space, steps, closes)
    after_directives(build, space, steps, closes)
  }

  steps + closes
}

// Returns the template of the stop, if it can give each of these messages.
pub fn stop_for(syntax: Syntax, messages: [Text]) -> Text fails SyntaxError {
  claim succeeds
    == (syntax.stop is some(stop)
      and stop.contains("<message>")
      and every message in messages { syntax.messages.allows(message) })
  claim if succeeds { result == syntax.stop }

  template = syntax.stop else fail :no_stop
  if not template.contains(message_slot) { fail :no_message_slot(template) }
  for message in messages {
    if not syntax.messages.allows(message) { fail :unwritable_message(message) }
  }

  template
}

pub fn stop_lines(stop: Str, message: Str) -> List<Text> {
  stop.split('\n').map(line => line.trim_suffix("\r").replace(message_slot, message))
}
