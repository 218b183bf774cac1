// Decides where the guards go.

import bitset { BitSet }
import ./formula { Formula }
import ./outline { Outline }
import ./simplify { simplify }
import ./space { Space }
import ./steps { Step, active_lines, are_all_needed, open_count }

pub data Line { condition: Formula, text: Text }

// The kinds of branch that a syntax has, besides the first of a chain.
pub data Branching { has_else_if: Bool, has_otherwise: Bool }

// The lines that are tagged for a configuration, in their order.
pub spec fn tagged_lines(space: Space, lines: [Line], configuration: Int) -> [Text] {
  lines.filter(line => space.holds(line.condition, configuration)).map(line => line.text)
}

pub fn lay_out(space: Space, allowed: BitSet, lines: [Line], branching: Branching) -> List<Step> {
  claim every c: Int {
    if allowed.has(c) {
      active_lines(space, result, c) == tagged_lines(space, lines, c)
    }
  }

  claim open_count(result) == 0
  claim are_all_needed(space, allowed, result)

  var outline = Outline.new(space, allowed)
  for at, line in lines {
    invariant every c: Int {
      if allowed.has(c) {
        active_lines(space, outline.steps, c) == tagged_lines(space, lines[..at], c)
      }
    }

    wanted = space.select(line.condition, copy allowed)
    if wanted.is_empty() { continue }

    move_to(edit outline, line.condition, wanted, branching)
    outline.add_line(line.text)
  }

  outline.finish()
}

// Closes, continues and opens chains, until just the wanted configurations are active.
fn move_to(edit outline: Outline, condition: Formula, wanted: BitSet, branching: Branching) {
  proved require any c: Int { wanted.has(c) }
  proved require every c: Int {
    wanted.has(c) == (outline.allowed.has(c) and outline.space.holds(condition, c))
  }

  claim outline.has_lines_of(old outline)
  claim every c: Int { outline.active().has(c) == wanted.has(c) }

  while not outline.active().has_all(wanted) {
    invariant outline.has_lines_of(old outline)

    if not outline.waiting().has_all(wanted) {
      outline.close()
    } else if branching.has_else_if and not wanted.has_all(outline.waiting()) {
      outline.else_if(simplify(outline.space, condition, outline.waiting()))
    } else if branching.has_otherwise {
      outline.otherwise()
    } else {
      outline.close()
    }
  }

  if not wanted.has_all(outline.active()) {
    outline.open(simplify(outline.space, condition, outline.active()))
  }
}
