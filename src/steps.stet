// A file before it has a syntax, and what a preprocessor would make of it. The claims are worded
// in these terms, which share nothing with the code that lays a file out.

import bitset { BitSet }
import ./formula { Formula }
import ./space { Space }

pub type Step = line(Text) | open(Formula) | else_if(Formula) | otherwise | close

// The kinds of branch that a syntax has, besides the first of a chain.
pub data Branching { has_else_if: Bool, has_otherwise: Bool }

pub spec fn Branching.allows(self, step: Step) -> Bool {
  (if step is :else_if(_) { @has_else_if }) and (if step is :otherwise { @has_otherwise })
}

// What a preprocessor remembers of a chain that it's inside: that it's taking the current branch,
// that it's still waiting for a branch to take, or that it will skip the rest.
pub type State = taking | waiting | skipping

pub spec fn is_active(states: [State]) -> Bool {
  states.size == 0 or states[states.size - 1] is :taking
}

pub spec fn is_waiting(states: [State]) -> Bool {
  states.size > 0 and states[states.size - 1] is :waiting
}

spec fn state_of_branch(is_reached: Bool, guard_holds: Bool) -> State {
  if not is_reached { :skipping } else if guard_holds { :taking } else { :waiting }
}

// The states of the chains that are open after these steps, outermost first.
pub spec fn states_after(space: Space, steps: [Step], configuration: Int) -> [State] {
  last = steps.last() else return []
  states = states_after(space, steps[..steps.size - 1], configuration)
  outer = states[..max(states.size - 1, 0)]
  match last {
    :line(_) => states
    :open(guard) => states + [state_of_branch(is_active(states), space.holds(guard, configuration))]
    :else_if(guard) =>
      outer + [state_of_branch(is_waiting(states), space.holds(guard, configuration))]
    :otherwise => outer + [state_of_branch(is_waiting(states), true)]
    :close => outer
  }
}

// The lines that a configuration gets.
pub spec fn active_lines(space: Space, steps: [Step], configuration: Int) -> [Text] {
  last = steps.last() else return []
  before = steps[..steps.size - 1]
  if last is :line(text) and is_active(states_after(space, before, configuration)) {
    active_lines(space, before, configuration) + [text]
  } else {
    active_lines(space, before, configuration)
  }
}

// How many chains have been opened and not closed.
pub spec fn open_count(steps: [Step]) -> Int {
  steps.count(step => step is :open(_)) - steps.count(step => step is :close)
}

// Whether a configuration gets as far as a step that follows `before`.
pub spec fn reaches(space: Space, before: [Step], step: Step, configuration: Int) -> Bool {
  states = states_after(space, before, configuration)
  if step is :else_if(_) | :otherwise { is_waiting(states) } else { is_active(states) }
}

// Whether a step has a purpose where it stands. Some allowed configuration has to reach it, and a
// guard has to be true in one that does and false in another. Nothing reaches a branch that's
// outside a chain or after an `otherwise`, so this rules those out too.
pub spec fn is_needed(space: Space, allowed: BitSet, before: [Step], step: Step) -> Bool {
  match step {
    :line(_) | :otherwise => any c: Int { allowed.has(c) and reaches(space, before, step, c) }
    :open(guard) | :else_if(guard) => (any c: Int {
      allowed.has(c) and reaches(space, before, step, c) and space.holds(guard, c)
    })
      and (any c: Int {
        allowed.has(c) and reaches(space, before, step, c) and not space.holds(guard, c)
      })
    :close => open_count(before) > 0
  }
}

pub spec fn are_all_needed(space: Space, allowed: BitSet, steps: [Step]) -> Bool {
  last = steps.last() else return true
  before = steps[..steps.size - 1]
  are_all_needed(space, allowed, before) and is_needed(space, allowed, before, last)
}
