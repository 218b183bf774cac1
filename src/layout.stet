// Decides where the guards go.

import bitset { BitSet }
import ./formula { Formula }
import ./lines { Line, begins_unguarded, is_possible, possible_lines, tagged_lines, tagging }
import ./lookahead { Lookahead }
import ./outline { Outline }
import ./simplify { simplify }
import ./space { Space }
import ./steps {
  Branching, Step, active_lines, activity, are_all_needed, begins_with_lines, is_joined, open_count,
}

pub fn lay_out(space: Space, allowed: BitSet, lines: [Line], branching: Branching) -> List<Step> {
  claim every c: Int {
    if allowed.has(c) {
      active_lines(space, result, c) == tagged_lines(space, lines, c)
    }
  }

  // Each possible line is written once, and no other is.
  claim every c: Int {
    if allowed.has(c) {
      activity(space, result, c) == tagging(space, allowed, lines, c)
    }
  }

  claim open_count(result) == 0
  claim are_all_needed(space, allowed, result)
  claim every step in result { branching.allows(step) }
  claim is_joined(space, allowed, branching, result)

  // No directive comes before the first line that needs a guard.
  claim every count: Int {
    if not allowed.is_empty() and begins_unguarded(space, allowed, lines, count) {
      begins_with_lines(result, count)
    }
  }

  possible = possible_lines(space, allowed, lines)
  var outline = Outline.new(space, allowed, branching)
  for at, line in possible {
    invariant every c: Int {
      if allowed.has(c) {
        active_lines(space, outline.steps, c) == tagged_lines(space, possible[..at], c)
          and activity(space, outline.steps, c) == tagging(space, allowed, possible[..at], c)
      }
    }

    invariant outline.steps.last() is none | some(:line(_))
    invariant if are_for_all(space, allowed, possible, at) {
      outline.steps.size == at and outline.chains.is_empty()
    }

    invariant every count in 0..=at {
      if are_for_all(space, allowed, possible, count) { begins_with_lines(outline.steps, count) }
    }

    ahead = Lookahead { space, allowed, lines: possible[at..] }
    leave_branches(edit outline, ahead)
    open_guards(edit outline, ahead)
    spec guarded = outline.steps
    prove every count in 0..=at {
      if are_for_all(space, allowed, possible, count) { begins_with_lines(guarded, count) }
    }

    prove if are_for_all(space, allowed, possible, at + 1) {
      guarded.size == at and begins_with_lines(guarded, at)
    }

    outline.add_line(line.text)
  }

  prove every c: Int {
    tagging(space, allowed, possible, c) == possible.map(line => space.holds(line.condition, c))
  }

  prove every count: Int {
    if not allowed.is_empty() and begins_unguarded(space, allowed, lines, count) {
      are_for_all(space, allowed, possible, count)
    }
  }

  outline.finish()
}

// Whether the first `count` of these lines are tagged for every allowed configuration.
spec fn are_for_all(space: Space, allowed: BitSet, lines: [Line], count: Int) -> Bool {
  count <= lines.size and every at in 0..count, c: Int {
    if allowed.has(c) { space.holds(lines[at].condition, c) }
  }
}

// Whether the next line is for some allowed configuration of this outline.
spec fn is_next(ahead: Lookahead, outline: Outline) -> Bool {
  identical(ahead.space, outline.space)
    and identical(ahead.allowed, outline.allowed)
    and is_possible(ahead.space, ahead.allowed, ahead.lines[0])
}

// Whether each configuration that the next line is tagged for is active.
spec fn is_reached(ahead: Lookahead, outline: Outline) -> Bool {
  every c: Int {
    if ahead.allowed.has(c) and ahead.space.holds(ahead.lines[0].condition, c) {
      outline.active().has(c)
    }
  }
}

// Whether the next line is tagged for each configuration that's active.
spec fn is_guarded(ahead: Lookahead, outline: Outline) -> Bool {
  every c: Int {
    if outline.active().has(c) { ahead.space.holds(ahead.lines[0].condition, c) }
  }
}

// Leaves each branch that would hide the next line from one of its configurations, either for a
// later branch of the same chain or by closing the chain.
fn leave_branches(edit outline: Outline, ahead: Lookahead) {
  proved require is_next(ahead, outline) and outline.steps.last() is not some(:close)
  claim outline.has_lines_of(old outline) and is_reached(ahead, outline)
  claim if is_reached(ahead, old outline) { outline.steps == old outline.steps }
  claim not outline.restarts_chain(ahead.lines[0].condition)

  wanted = ahead.wanted(0)
  while not outline.active().has_all(wanted) {
    invariant if is_reached(ahead, outline) { not outline.restarts_chain(ahead.lines[0].condition) }

    match next_move(outline, ahead, wanted) {
      :else_if => outline.else_if(guard_for(ahead, outline.waiting(), outline.branching))
      :otherwise => outline.otherwise()
      :close => outline.close()
    }
  }
}

type Move = else_if | otherwise | close

fn next_move(outline: Outline, ahead: Lookahead, wanted: BitSet) -> Move {
  proved require outline.chains.size > 0

  waiting = outline.waiting()
  if not waiting.has_all(wanted) { return :close }

  can_guard = outline.branching.has_else_if and not wanted.has_all(waiting)
  if not outline.branching.has_otherwise {
    return if can_guard { :else_if } else { :close }
  }

  if can_guard and not ahead.prefers_otherwise(outline.arriving(), waiting) {
    :else_if
  } else {
    :otherwise
  }
}

// Opens guards until only the next line's configurations are active.
fn open_guards(edit outline: Outline, ahead: Lookahead) {
  proved require is_next(ahead, outline) and is_reached(ahead, outline)
  proved require not outline.restarts_chain(ahead.lines[0].condition)
  claim outline.has_lines_of(old outline) and is_reached(ahead, outline)
  claim is_guarded(ahead, outline)
  claim if is_guarded(ahead, old outline) { outline.steps == old outline.steps }

  wanted = ahead.wanted(0)
  while not wanted.has_all(outline.active()) {
    invariant outline.has_lines_of(old outline) and is_reached(ahead, outline)
    invariant not outline.restarts_chain(ahead.lines[0].condition)

    // If the line needs no further guard, the loop never runs.
    invariant if is_guarded(ahead, old outline) { identical(outline, old outline) }

    outline.open(guard_for(ahead, outline.active(), outline.branching))
  }
}

fn guard_for(ahead: Lookahead, arriving: BitSet, branching: Branching) -> Formula {
  proved require ahead.needs_guard(arriving)

  simplify(ahead.space, ahead.next_guard(arriving, branching.has_otherwise), arriving)
}
