// Conditions as the package works with them. Options and their values are numbered, and only a
// single test can be negated.

// Says that an option has a value, or that it has any other.
pub data Test { option: Size, value: Size, is_equal: Bool = true }

// An empty all_of is always true, and an empty any_of is never true.
pub type Formula = test(Test) | all_of(List<Formula>) | any_of(List<Formula>)

pub fn Formula.negated(self) -> Formula {
  match self {
    :test(test) => :test(Test { ..test, is_equal: not test.is_equal })
    :all_of(parts) => :any_of(parts.map(part => part.negated()))
    :any_of(parts) => :all_of(parts.map(part => part.negated()))
  }
}
