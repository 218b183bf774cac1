// Conditions as the package works with them. Options and their values are numbered, and only a
// single test can be negated.

import ./builds { Build }
import ./space { Space }

// Says that an option has a value, or that it has any other.
pub data Test { option: Size, value: Size, is_equal: Bool = true }

// An empty all_of is always true, and an empty any_of is never true.
pub type Formula = test(Test) | all_of(List<Formula>) | any_of(List<Formula>)

pub fn Formula.negated(self) -> Formula {
  claim every space: Space, c: Int { space.holds(result, c) != space.holds(self, c) }
  claim every build: Build { build.holds(result) != build.holds(self) }

  match self {
    :test(test) => :test(Test { ..test, is_equal: not test.is_equal })
    :all_of(parts) => :any_of(parts.map(part => part.negated()))
    :any_of(parts) => :all_of(parts.map(part => part.negated()))
  }
}

// Joins formulas by "and". If none has a constant or a needless group inside it, nor has the
// result.
pub fn conjunction(parts: [Formula]) -> Formula {
  claim every space: Space, c: Int { space.holds(result, c) == space.all_hold(parts, c) }
  claim every build: Build {
    build.holds(result) == every part in parts { build.holds(part) }
  }

  factors = parts.flat_map(part => part.factors())
  if factors.has(:any_of([])) { return :any_of([]) }
  if factors is [only] { only } else { :all_of(factors) }
}

// Joins formulas by "or", as `conjunction` does by "and".
pub fn disjunction(parts: [Formula]) -> Formula {
  claim every space: Space, c: Int {
    space.holds(result, c) == any part in parts { space.holds(part, c) }
  }

  claim every build: Build {
    build.holds(result) == any part in parts { build.holds(part) }
  }

  conjunction(parts.map(part => part.negated())).negated()
}

// The formulas that all have to hold for this one to.
pub fn Formula.factors(self) -> List<Formula> {
  claim every space: Space, c: Int { space.all_hold(result, c) == space.holds(self, c) }
  claim every build: Build {
    build.holds(self) == every part in result { build.holds(part) }
  }

  if self is :all_of(parts) { parts } else { [self] }
}

// A formula's length, for choosing between equivalent ones.
pub fn Formula.test_count(self) -> Size {
  match self {
    :test(_) => 1
    :all_of(parts) | :any_of(parts) => parts.sum(part => part.test_count())
  }
}
