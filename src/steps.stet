// A file before it has a syntax, and what a preprocessor would make of it. The claims are worded
// in these terms, which share nothing with the code that lays a file out.

import bitset { BitSet }
import ./formula { Formula }
import ./space { Space }

pub type Step = line(Text) | open(Formula) | else_if(Formula) | otherwise | close

// A file's lines and directives, before they become text. Any checks end before step `checks_end`.
pub data Draft { steps: List<Step>, checks_end: Size = 0 }

// The kinds of branch that a syntax has, besides the first of a chain.
pub data Branching { has_else_if: Bool, has_otherwise: Bool }

pub spec fn Branching.allows(self, step: Step) -> Bool {
  (if step is :else_if(_) { @has_else_if }) and (if step is :otherwise { @has_otherwise })
}

// What a preprocessor remembers of a chain that it's inside: that it's taking the current branch,
// that it's still waiting for a branch to take, or that it will skip the rest.
pub type State = taking | waiting | skipping

pub spec fn is_active(states: [State]) -> Bool {
  states.size == 0 or states[states.size - 1] is :taking
}

pub spec fn is_waiting(states: [State]) -> Bool {
  states.size > 0 and states[states.size - 1] is :waiting
}

spec fn state_of_branch(is_reached: Bool, guard_holds: Bool) -> State {
  if not is_reached { :skipping } else if guard_holds { :taking } else { :waiting }
}

// The states of the chains that are open after these steps, outermost first.
pub spec fn states_after(space: Space, steps: [Step], configuration: Int) -> [State] {
  last = steps.last() else return []
  states = states_after(space, steps[..steps.size - 1], configuration)
  outer = states[..max(states.size - 1, 0)]
  match last {
    :line(_) => states
    :open(guard) => states + [state_of_branch(is_active(states), space.holds(guard, configuration))]
    :else_if(guard) =>
      outer + [state_of_branch(is_waiting(states), space.holds(guard, configuration))]
    :otherwise => outer + [state_of_branch(is_waiting(states), true)]
    :close => outer
  }
}

// The lines that a configuration gets.
pub spec fn active_lines(space: Space, steps: [Step], configuration: Int) -> [Text] {
  last = steps.last() else return []
  before = steps[..steps.size - 1]
  if last is :line(text) and is_active(states_after(space, before, configuration)) {
    active_lines(space, before, configuration) + [text]
  } else {
    active_lines(space, before, configuration)
  }
}

// For each line that's written, whether a configuration gets it. Unlike the texts, this tells apart
// two lines that read the same.
pub spec fn activity(space: Space, steps: [Step], configuration: Int) -> [Bool] {
  last = steps.last() else return []
  before = steps[..steps.size - 1]
  activity(space, before, configuration)
    + if last is :line(_) { [is_active(states_after(space, before, configuration))] } else { [] }
}

// How many chains have been opened and not closed.
pub spec fn open_count(steps: [Step]) -> Int {
  steps.count(step => step is :open(_)) - steps.count(step => step is :close)
}

// Whether a configuration gets as far as a step that follows `before`.
pub spec fn reaches(space: Space, before: [Step], step: Step, configuration: Int) -> Bool {
  states = states_after(space, before, configuration)
  if step is :else_if(_) | :otherwise { is_waiting(states) } else { is_active(states) }
}

// Whether a step has a purpose where it stands. Some allowed configuration has to reach it, and a
// guard has to be true in one that does and false in another. Nothing reaches a branch that's
// outside a chain or after an `otherwise`, so this rules those out too.
pub spec fn is_needed(space: Space, allowed: BitSet, before: [Step], step: Step) -> Bool {
  match step {
    :line(_) | :otherwise => any c: Int { allowed.has(c) and reaches(space, before, step, c) }
    :open(guard) | :else_if(guard) => (any c: Int {
      allowed.has(c) and reaches(space, before, step, c) and space.holds(guard, c)
    })
      and (any c: Int {
        allowed.has(c) and reaches(space, before, step, c) and not space.holds(guard, c)
      })
    :close => open_count(before) > 0
  }
}

pub spec fn are_all_needed(space: Space, allowed: BitSet, steps: [Step]) -> Bool {
  last = steps.last() else return true
  before = steps[..steps.size - 1]
  are_all_needed(space, allowed, before) and is_needed(space, allowed, before, last)
}

// Whether the first `count` steps are lines, with no directive among them.
pub spec fn begins_with_lines(steps: [Step], count: Int) -> Bool {
  count <= steps.size and every at in 0..count { steps[at] is :line(_) }
}

// The steps up to and including the last line, which are none if there's no line.
pub spec fn through_last_line(steps: [Step]) -> [Step] {
  claim every count: Int {
    begins_with_lines(result, count) == begins_with_lines(steps, count)
  }

  last = steps.last() else return []
  if last is :line(_) { steps } else { through_last_line(steps[..steps.size - 1]) }
}

// Whether a line after `before` would have the same configurations as the previous line, and yet
// directives between them.
pub spec fn parts_equal_lines(space: Space, allowed: BitSet, before: [Step]) -> Bool {
  previous = through_last_line(before)
  0 < previous.size < before.size and every c: Int {
    if allowed.has(c) {
      is_active(states_after(space, previous, c)) == is_active(states_after(space, before, c))
    }
  }
}

// Whether a chain that opened after `before` could have gone on from one that's just been closed.
// None of its configurations took a branch of that one, and the syntax has a branch for them. An
// `else_if` won't do if its guard would always be true.
pub spec fn restarts_chain(
  space: Space,
  allowed: BitSet,
  branching: Branching,
  before: [Step],
  guard: Formula,
) -> Bool {
  if before.last() is not some(:close) { return false }

  unclosed = before[..before.size - 1]
  is_exclusive = every c: Int {
    if allowed.has(c) and is_active(states_after(space, before, c)) and space.holds(guard, c) {
      is_waiting(states_after(space, unclosed, c))
    }
  }

  leaves_some = any c: Int {
    allowed.has(c) and is_waiting(states_after(space, unclosed, c)) and not space.holds(guard, c)
  }

  is_exclusive and (branching.has_otherwise or (branching.has_else_if and leaves_some))
}

// Whether equivalent neighbors share their guards, and each chain goes on for as long as it can.
pub spec fn is_joined(space: Space, allowed: BitSet, branching: Branching, steps: [Step]) -> Bool {
  last = steps.last() else return true
  before = steps[..steps.size - 1]
  is_joined(space, allowed, branching, before) and match last {
    :line(_) => not parts_equal_lines(space, allowed, before)
    :open(guard) => not restarts_chain(space, allowed, branching, before, guard)
    :else_if(_) | :otherwise | :close => true
  }
}
