// Looks at the lines that are still to be written, to choose guards that several can share.

import bitset { BitSet }
import ./formula { Formula }
import ./lines { Line }
import ./space { Space }

// The next line to be written, and all those after it.
pub data Lookahead { space: read Space, allowed: read BitSet, lines: [Line] } where lines.size > 0

// A guard, and how many of the lines would go under it.
data Group { guard: Formula, size: Size }

// The configurations that a line is tagged for.
pub fn Lookahead.wanted(self, at: Size) -> BitSet {
  @space.select(@lines[at].condition, copy @allowed)
}

// Whether the configurations of the next line are all in `arriving`, and aren't all of it.
pub spec fn Lookahead.needs_guard(self, arriving: BitSet) -> Bool {
  (every c: Int {
    if @allowed.has(c) and @space.holds(@lines[0].condition, c) { arriving.has(c) }
  }) and any c: Int { arriving.has(c) and not @space.holds(@lines[0].condition, c) }
}

// Whether a guard lets in all the configurations of the next line, and not all of `arriving`.
pub spec fn Lookahead.fits(self, guard: Formula, arriving: BitSet) -> Bool {
  (every c: Int {
    if @allowed.has(c) and @space.holds(@lines[0].condition, c) { @space.holds(guard, c) }
  }) and any c: Int { arriving.has(c) and not @space.holds(guard, c) }
}

// Returns the outermost guard for the next line, where the configurations of `arriving` reach it.
pub fn Lookahead.next_guard(self, arriving: BitSet, has_otherwise: Bool) -> Formula {
  proved require @needs_guard(arriving)
  claim @fits(result, arriving)

  group = @longest_group(arriving, within: arriving)
  if has_otherwise and @splits_full_chain(group, arriving) {
    @lines[0].condition
  } else {
    group.guard
  }
}

// Says whether the lines begin a chain that ends in an `otherwise`, and the group's guard would
// take in part of a branch that isn't in the group. That branch would then need a new chain, and
// a fallback's guard is long: it has to rule out every case before it.
fn Lookahead.splits_full_chain(self, group: Group, arriving: BitSet) -> Bool {
  guarded = @space.select(group.guard, copy arriving)
  if @wanted(0).has_all(guarded) { return false }

  var left = copy arriving, branch = BitSet.new(), is_split = false
  for at in 0..@lines.size {
    wanted = @wanted(at)
    if branch.has_all(wanted) { continue }
    if not left.has_all(wanted) { return false }
    if at >= group.size and wanted.has_any(guarded) { is_split = true }

    left.remove_all(wanted)
    if left.is_empty() { return is_split }
    branch = wanted
  }

  false
}

// Says whether a chain should go on with an `otherwise`, though the next line needs a guard. That's
// so if the lines share a test for having taken no earlier branch, and some that it covers couldn't
// be a later branch. After an `else_if`, those would have to repeat the test in a new chain.
pub fn Lookahead.prefers_otherwise(self, arriving: BitSet, waiting: BitSet) -> Bool {
  // Only lines that could go in the `otherwise` count. Looking past them would take each chain
  // through the rest of the file.
  sharing = @longest_group(arriving, within: waiting)
  if not @space.holds_throughout(sharing.guard, waiting) { return false }

  branch = @longest_group(waiting, within: waiting)
  left = @space.reject(branch.guard, waiting)
  for at in branch.size..sharing.size {
    if not left.has_all(@wanted(at)) { return true }
  }

  false
}

// Takes in lines for as long as their configurations are in `within`, and some factor of their
// conditions covers them all and shuts out part of `arriving`.
fn Lookahead.longest_group(self, arriving: BitSet, within: BitSet) -> Group {
  claim if @needs_guard(arriving) { @fits(result.guard, arriving) }

  var common = @lines[0].condition.factors(), covered = @wanted(0), size = 1
  while size < @lines.size {
    invariant if @needs_guard(arriving) { @fits(:all_of(common), arriving) }
    invariant every c: Int {
      if @allowed.has(c) and @space.holds(@lines[0].condition, c) { covered.has(c) }
    }

    wanted = @wanted(size)
    if not within.has_all(wanted) { break }

    kept = if wanted.has_all(covered) {
      @lines[size].condition.factors()
    } else {
      common.filter(factor => @space.holds_throughout(factor, wanted))
    }

    if @space.holds_throughout(:all_of(kept), arriving) { break }
    common = kept
    covered.add_all(wanted)
    size += 1
  }

  Group { guard: :all_of(common), size }
}
