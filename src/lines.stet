// The user's lines, each with the condition that it's tagged with.

import bitset { BitSet }
import ./formula { Formula }
import ./meaning { Tagged, lines_for, lines_of }
import ./options { Options }
import ./simplify { simplify }
import ./space { Space }

pub data Line { condition: Formula, text: Text }

pub fn split_lines(text: Str) -> List<Text> {
  claim result == lines_of(text)

  if text.is_empty() { return [""] }

  // `lines` would drop a byte order mark at the start, so an empty line goes first.
  padded = "\n{text}"
  padded.lines()[1..].map(line => copy line)
}

// The lines that are tagged for a configuration, in their order.
pub spec fn tagged_lines(space: Space, lines: [Line], configuration: Int) -> [Text] {
  lines.filter(line => space.holds(line.condition, configuration)).map(line => line.text)
}

// Whether these are the lines that the user added, with the names in their conditions looked up.
pub spec fn are_resolved(options: Options, lines: [Line], added: [Tagged]) -> Bool {
  lines.size == added.size and every at, line in lines {
    line.text == added[at].text and options.stands_for(line.condition, added[at].condition)
  }
}

pub proof fn same_lines(options: Options, lines: [Line], added: [Tagged], c: Int) {
  require are_resolved(options, lines, added), 0 <= c < options.space.size
  claim tagged_lines(options.space, lines, c) == lines_for(options.configuration(c), added)

  if lines.size > 0 {
    same_lines(options, lines[..lines.size - 1], added[..added.size - 1], c)
  }
}

pub spec fn is_possible(space: Space, allowed: BitSet, line: Line) -> Bool {
  any c: Int { allowed.has(c) and space.holds(line.condition, c) }
}

// For each possible line, whether it's tagged for a configuration.
pub spec fn tagging(space: Space, allowed: BitSet, lines: [Line], configuration: Int) -> [Bool] {
  lines
    .filter(line => is_possible(space, allowed, line))
    .map(line => space.holds(line.condition, configuration))
}

// Whether every allowed configuration gets the first `count` of the possible lines.
pub spec fn begins_unguarded(space: Space, allowed: BitSet, lines: [Line], count: Int) -> Bool {
  every c: Int {
    tags = tagging(space, allowed, lines, c)
    if allowed.has(c) {
      count <= tags.size and every at in 0..count { tags[at] }
    }
  }
}

// Drops the lines that no allowed configuration gets, so that they don't come between neighbors.
// The others' conditions are simplified, which brings out the factors that they have in common.
pub fn possible_lines(space: Space, allowed: BitSet, lines: [Line]) -> List<Line> {
  claim every line in result { is_possible(space, allowed, line) }
  claim every c: Int {
    if allowed.has(c) {
      tagged_lines(space, result, c) == tagged_lines(space, lines, c)
        and tagging(space, allowed, result, c) == tagging(space, allowed, lines, c)
    }
  }

  // Most files use a few conditions many times, so each is simplified once.
  var kept = List<Line>(), simplified = Map<Formula, Formula>()
  for at, line in lines {
    invariant every long, short in simplified { space.agree(short, long, allowed) }
    invariant every c: Int {
      if allowed.has(c) {
        tagged_lines(space, kept, c) == tagged_lines(space, lines[..at], c)
          and tagging(space, allowed, kept, c) == tagging(space, allowed, lines[..at], c)
      }
    }

    if space.select(line.condition, copy allowed).is_empty() { continue }
    condition =
      simplified.get_or_insert_by(line.condition, () => simplify(space, line.condition, allowed))
    kept.push(Line { condition, text: line.text })
  }

  kept
}
