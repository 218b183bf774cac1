// Looks at the lines that are still to be written, to choose guards that several can share.

import bitset { BitSet }
import ./formula { Formula }
import ./lines { Line }
import ./space { Space }

// The next line to be written, and all those after it.
pub data Lookahead { space: read Space, allowed: read BitSet, lines: [Line] } where lines.size > 0

// A guard, and how many of the lines would go under it.
data Group { guard: Formula, size: Size }

// The configurations that a line is tagged for.
pub fn Lookahead.wanted(self, at: Size) -> BitSet {
  @space.select(@lines[at].condition, copy @allowed)
}

// Whether the configurations of the next line are all in `arriving`, and aren't all of it.
pub spec fn Lookahead.needs_guard(self, arriving: BitSet) -> Bool {
  (every c: Int {
    if @allowed.has(c) and @space.holds(@lines[0].condition, c) { arriving.has(c) }
  }) and any c: Int { arriving.has(c) and not @space.holds(@lines[0].condition, c) }
}

// Whether a guard lets in all the configurations of the next line, and not all of `arriving`.
pub spec fn Lookahead.fits(self, guard: Formula, arriving: BitSet) -> Bool {
  (every c: Int {
    if @allowed.has(c) and @space.holds(@lines[0].condition, c) { @space.holds(guard, c) }
  }) and any c: Int { arriving.has(c) and not @space.holds(guard, c) }
}

// Returns the outermost guard for the next line, where the configurations of `arriving` reach it.
pub fn Lookahead.next_guard(self, arriving: BitSet) -> Formula {
  proved require @needs_guard(arriving)
  claim @fits(result, arriving)

  @longest_group(arriving).guard
}

// Says whether a chain should go on with an `otherwise`, though the next line needs a guard. That's
// so if the lines share a test for having taken no earlier branch, and some that it covers couldn't
// be a later branch. After an `else_if`, those would have to repeat the test in a new chain.
pub fn Lookahead.prefers_otherwise(self, arriving: BitSet, waiting: BitSet) -> Bool {
  sharing = @longest_group(arriving)
  if not @space.holds_throughout(sharing.guard, waiting) { return false }

  branch = @longest_group(waiting)
  left = @space.reject(branch.guard, waiting)
  for at in branch.size..sharing.size {
    wanted = @wanted(at)
    if not left.has_all(wanted) { return waiting.has_all(wanted) }
  }

  false
}

// Takes in lines for as long as some factor of their conditions covers them all.
fn Lookahead.longest_group(self, arriving: BitSet) -> Group {
  claim if @needs_guard(arriving) { @fits(result.guard, arriving) }

  var common = @lines[0].condition.factors(), covered = @wanted(0), size = 1
  while size < @lines.size {
    invariant if @needs_guard(arriving) { @fits(:all_of(common), arriving) }
    invariant every c: Int {
      if @allowed.has(c) and @space.holds(@lines[0].condition, c) { covered.has(c) }
    }

    wanted = @wanted(size)
    if not arriving.has_all(wanted) { break }

    kept = if wanted.has_all(covered) {
      @lines[size].condition.factors()
    } else {
      common.filter(factor => @space.holds_throughout(factor, wanted))
    }

    if @space.holds_throughout(:all_of(kept), arriving) { break }
    common = kept
    covered.add_all(wanted)
    size += 1
  }

  Group { guard: :all_of(common), size }
}
