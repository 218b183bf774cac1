// Numbers every combination of the options' values, so that a formula stands for a set of
// configurations. Two formulas are then equivalent when their sets are the same.

import bitset { BitSet }
import ./formula { Formula, Test }
import ./numbering { are_digits, digit_reads_back, number_fits, number_with, product }

// One option's digit in the number of a configuration. `having` has a set for each of its values.
type Digit { stride: Size, limit: Size, having: List<BitSet> }
  claim every value, configurations in @having {
    every configuration: Int {
      configurations.has(configuration)
        == (digit_of(configuration, @stride, @having.size, @limit) == value)
    }
  }

// A number that isn't below `limit` is no configuration, and gives an option none of its values.
spec fn digit_of(configuration: Int, stride: Int, base: Int, limit: Int) -> Int {
  if 0 <= configuration < limit and stride > 0 and base > 0 {
    configuration / stride % base
  } else {
    -1
  }
}

fn Digit.new(stride: Size, base: Size, limit: Size) -> Digit {
  require stride > 0 and base > 0

  var having = List.filled(base, BitSet.new())
  for configuration in 0..limit { having[configuration / stride % base].add(configuration) }
  Digit { stride, limit, having }
}

pub type Space { digits: List<Digit>, pub readonly size: Size }
  claim @size == product(@value_counts())
  claim every option, digit in @digits {
    digit.stride == product(@value_counts()[..option])
      and digit.limit == @size
      and digit.having.size > 0
  }

pub spec fn Space.value_counts(self) -> [Size] { @digits.map(digit => digit.having.size) }

// The value that an option has in a configuration, or -1 if there's no such option or
// configuration.
pub spec fn Space.value_in(self, configuration: Int, option: Int) -> Int {
  digit = @digits.get(option) else return -1
  digit_of(configuration, digit.stride, digit.having.size, digit.limit)
}

// Each combination of values is some configuration.
pub proof fn has_combination(space: Space, values: [Int]) {
  require are_digits(values, space.value_counts())

  spec configuration = number_with(values, space.value_counts())
  claim 0 <= configuration < space.size
  claim every option, value in values { space.value_in(configuration, option) == value }

  number_fits(values, space.value_counts())
  prove every option in 0..values.size {
    space.value_in(configuration, option) == values[option]
  } by {
    digit_reads_back(values, space.value_counts(), option)
  }
}

// Takes the number of values that each option has. The first option is the lowest digit.
pub fn Space.new(value_counts: [Size]) -> Space {
  claim result.value_counts() == value_counts

  var size = 1
  for at, count in value_counts {
    invariant size == product(value_counts[..at])

    size *= count
  }

  var digits = List<Digit>(), stride = 1
  for at, count in value_counts {
    invariant stride == product(value_counts[..at]) and digits.size == at
    invariant every option, digit in digits {
      digit.stride == product(value_counts[..option])
        and digit.limit == size
        and digit.having.size == value_counts[option]
        and digit.having.size > 0
    }

    digits.push(Digit.new(stride, count, size))
    stride *= count
  }

  Space { digits, size }
}

pub fn Space.everything(self) -> BitSet {
  claim every configuration: Int { result.has(configuration) == (0 <= configuration < @size) }

  BitSet.new().complement(@size)
}

// Returns a test for the value that each option has in this configuration.
pub fn Space.describe(self, configuration: Size) -> List<Test> {
  List.filled_by(@digits.size, option => {
    digit = @digits[option]
    Test { option, value: configuration / digit.stride % digit.having.size }
  })
}

pub spec fn Space.passes(self, test: Test, configuration: Int) -> Bool {
  (@value_in(configuration, test.option) == test.value) == test.is_equal
}

// What a formula means.
pub spec fn Space.holds(self, formula: Formula, configuration: Int) -> Bool {
  match formula {
    :test(test) => @passes(test, configuration)
    :all_of(parts) => every part in parts { @holds(part, configuration) }
    :any_of(parts) => any part in parts { @holds(part, configuration) }
  }
}

pub spec fn Space.all_hold(self, formulas: [Formula], configuration: Int) -> Bool {
  every formula in formulas { @holds(formula, configuration) }
}

// Whether two formulas mean the same in each of these configurations.
pub spec fn Space.agree(self, a: Formula, b: Formula, among: BitSet) -> Bool {
  every configuration: Int {
    if among.has(configuration) { @holds(a, configuration) == @holds(b, configuration) }
  }
}

// Whether a formula is true in some of these configurations, and false in others.
pub spec fn Space.divides(self, formula: Formula, among: BitSet) -> Bool {
  (any configuration: Int { among.has(configuration) and @holds(formula, configuration) })
    and (any configuration: Int {
      among.has(configuration) and not @holds(formula, configuration)
    })
}

// Returns the configurations of `among` in which the formula holds.
pub fn Space.select(self, formula: Formula, take among: BitSet) -> BitSet {
  claim every configuration: Int {
    result.has(configuration) == ((old among).has(configuration) and @holds(formula, configuration))
  }

  match formula {
    :test(test) => @select_passing(test, among)
    :all_of(parts) => {
      var kept = among
      for part in parts { kept = @select(part, kept) }
      kept
    }
    :any_of(parts) => {
      var found = BitSet.new()
      for part in parts { found.add_all(@select(part, copy among)) }
      found
    }
  }
}

// Returns the configurations of `among` in which the formula doesn't hold.
pub fn Space.reject(self, formula: Formula, among: BitSet) -> BitSet {
  claim every configuration: Int {
    result.has(configuration) == (among.has(configuration) and not @holds(formula, configuration))
  }

  var rest = copy among
  rest.remove_all(@select(formula, among))
  rest
}

// Says whether the formula holds in every configuration of `among`.
pub fn Space.holds_throughout(self, formula: Formula, among: BitSet) -> Bool {
  claim result == every configuration: Int {
    if among.has(configuration) { @holds(formula, configuration) }
  }

  @select(formula, among).has_all(among)
}

// Counts the configurations of `among` in which the option has the value.
pub fn Space.count_having(self, option: Size, value: Size, among: BitSet) -> Size {
  @digits[option].having[value].count_shared(among)
}

fn Space.select_passing(self, test: Test, take among: BitSet) -> BitSet {
  claim every configuration: Int {
    result.has(configuration) == ((old among).has(configuration) and @passes(test, configuration))
  }

  having = @digits[test.option].having[test.value]
  if test.is_equal { among.retain_all(having) } else { among.remove_all(having) }
  among
}
