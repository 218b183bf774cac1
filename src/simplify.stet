// Shortens a formula, given the configurations that can reach it.

import bitset { BitSet }
import ./cover { cover }
import ./formula { Formula, conjunction }
import ./space { Space }

// Returns a formula that agrees with this one in each configuration of `among`. It's no longer, and
// none of its tests could be left out.
pub fn simplify(space: Space, formula: Formula, among: BitSet) -> Formula {
  claim space.agree(result, formula, among)

  // Shortening one part can make an earlier one redundant.
  var best = shorten(space, formula, among)
  loop {
    next = shorten(space, best, among)
    if next.test_count() >= best.test_count() { return best }
    best = next
  }
}

fn shorten(space: Space, formula: Formula, among: BitSet) -> Formula {
  claim space.agree(result, formula, among)

  inside = space.select(formula, copy among)
  outside = space.reject(formula, among)
  if outside.is_empty() { return :all_of([]) }
  if inside.is_empty() { return :any_of([]) }

  var best = match formula {
    :test(_) => return formula
    // allow(may-not-terminate): Each round goes one level down the formula, or down its negation.
    :all_of(factors) => shorten_factors(space, factors, among)
    :any_of(_) => shorten_factors(space, formula.negated().factors(), among).negated()
  }

  // On a tie, the user's own wording stays.
  if cover(space, inside, outside, best.test_count()) is some(fresh) {
    if fresh.test_count() < best.test_count() { best = fresh }
  }

  if cover(space, outside, inside, best.test_count()) is some(opposite) {
    if opposite.test_count() < best.test_count() { best = opposite.negated() }
  }

  best
}

// A factor only matters in the configurations where all the others hold.
fn shorten_factors(space: Space, factors: [Formula], among: BitSet) -> Formula {
  claim every c: Int {
    if among.has(c) { space.holds(result, c) == space.all_hold(factors, c) }
  }

  later_hold = where_later_hold(space, factors, among)
  var shortened = List<Formula>(), earlier_hold = copy among
  for at, factor in factors {
    invariant every c: Int {
      earlier_hold.has(c) == (among.has(c) and space.all_hold(shortened, c))
    }

    invariant every c: Int {
      if among.has(c) {
        (earlier_hold.has(c) and space.all_hold(factors[at..], c)) == space.all_hold(factors, c)
      }
    }

    var others_hold = copy earlier_hold
    others_hold.retain_all(later_hold[at])
    short = shorten(space, factor, others_hold)
    earlier_hold = space.select(short, earlier_hold)
    shortened.push(short)
  }

  conjunction(shortened)
}

// For each factor, returns the configurations of `among` in which all those after it hold.
fn where_later_hold(space: Space, factors: [Formula], among: BitSet) -> List<BitSet> {
  claim result.size == factors.size
  claim every at, set in result {
    every c: Int {
      set.has(c) == (among.has(c) and space.all_hold(factors[at + 1..], c))
    }
  }

  var sets = List.filled(factors.size, BitSet.new()), holding = copy among
  for at, factor in reverse factors {
    invariant every c: Int {
      holding.has(c) == (among.has(c) and space.all_hold(factors[at..], c))
    }

    sets[at] = copy holding
    holding = space.select(factor, holding)
  }

  sets
}
