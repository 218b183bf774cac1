// Builds a formula afresh from its truth table, which finds short forms that no removal of tests
// would reach. The search is greedy, so its answer isn't always the shortest.

import bitset { BitSet }
import ./formula { Formula, Test, conjunction, disjunction }
import ./space { Space }

// Tests that all have to pass.
type Term = List<Test>

// Returns a formula that's true in each of `inside` and false in each of `outside`, which have no
// configuration in common. Returns none if that takes more than `max_terms` alternatives. Some
// tables need exponentially many, and then the caller's own formula is better.
pub fn cover(space: Space, inside: BitSet, outside: BitSet, max_terms: Size) -> Formula? {
  claim if result is some(formula) {
    every c: Int {
      (if inside.has(c) { space.holds(formula, c) })
        and (if outside.has(c) { not space.holds(formula, c) })
    }
  }

  var terms = List<Term>(), uncovered = copy inside
  while uncovered.first_from(0) is some(seed) {
    invariant every c: Int {
      if inside.has(c) {
        uncovered.has(c) or any term in terms { passes_all(space, term, c) }
      }
    }

    // Each term keeps clear of `outside`, so their disjunction does too.
    invariant every term in terms {
      every c: Int {
        if outside.has(c) { not passes_all(space, term, c) }
      }
    }

    if terms.size >= max_terms { return none }
    term = term_around(space, seed, uncovered, outside)
    uncovered.remove_all(
      space.select(:all_of(term.map(test => Formula.test(test))), copy uncovered)
    )
    terms.push(term)
  }

  factored(terms)
}

// Returns a term that the seed passes, and none of `outside` does.
fn term_around(space: Space, seed: Size, uncovered: BitSet, outside: BitSet) -> Term {
  claim every c: Int {
    if outside.has(c) { not passes_all(space, result, c) }
  }

  var term = Term(), unused = space.describe(seed), intruders = copy outside
  while not intruders.is_empty() {
    invariant every c: Int {
      intruders.has(c) == (outside.has(c) and passes_all(space, term, c))
    }

    decreases unused.size

    test = unused.remove(best_test(space, unused, intruders, uncovered))
    intruders = space.select(:test(test), intruders)
    term.push(test)
  }

  term
}

// Finds the test that shuts out the most intruders, or on a tie lets in the most of `uncovered`.
// Counting takes most of the package's time, so only the tied tests are counted again.
fn best_test(space: Space, tests: [Test], intruders: BitSet, uncovered: BitSet) -> Size {
  let_in = tests.map(test => space.count_having(test.option, test.value, intruders))
  fewest = let_in.min() else panic("the seed is both inside and outside")
  tied = List.filled_by(tests.size, at => at).filter(at => let_in[at] == fewest)
  if tied is [only] { return only }
  tied.min_by(at => -space.count_having(tests[at].option, tests[at].value, uncovered))
    else panic("some test is the best")
}

// Joins terms by "or", and takes out the tests that several share, as in A and (B or C).
fn factored(terms: [Term]) -> Formula {
  claim every space: Space, c: Int {
    space.holds(result, c) == any term in terms { passes_all(space, term, c) }
  }

  if terms.is_empty() { return :any_of([]) }
  if terms.any(term => term.is_empty()) { return :all_of([]) }

  shared = commonest_test(terms)
  sharing = terms.filter(term => term.has(shared)).map(term => term.filter(test => test != shared))
  others = terms.filter(term => not term.has(shared))

  // allow(may-not-terminate): Both lists have fewer tests than `terms`, as neither has `shared`.
  disjunction([conjunction([:test(shared), factored(sharing)]), factored(others)])
}

fn commonest_test(terms: [Term]) -> Test {
  var counts = Map<Test, Int>()
  for term in terms {
    for test in term { counts.increment(test) }
  }

  commonest = counts.entry_list().min_by(entry => -entry.value) else panic("some term has a test")
  commonest.key
}

spec fn passes_all(space: Space, term: [Test], configuration: Int) -> Bool {
  every test in term { space.passes(test, configuration) }
}
