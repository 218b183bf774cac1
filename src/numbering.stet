// The arithmetic of a number whose digits each have their own base, with the lowest digit first.

pub spec fn product(bases: [Size]) -> Int {
  claim result >= 0
  claim if every base in bases { base > 0 } { result > 0 }

  last = bases.last() else return 1
  product(bases[..bases.size - 1]) * last
}

pub spec fn are_digits(digits: [Int], bases: [Size]) -> Bool {
  digits.size == bases.size and every at, digit in digits { 0 <= digit < bases[at] }
}

pub spec fn number_with(digits: [Int], bases: [Size]) -> Int {
  if digits.size == 0 or bases.size == 0 { return 0 }
  digits[0] + bases[0] * number_with(digits[1..], bases[1..])
}

// Any digits make a number that's below the product of their bases.
pub proof fn number_fits(digits: [Int], bases: [Size]) {
  require are_digits(digits, bases)
  claim 0 <= number_with(digits, bases) < product(bases)

  if digits.size > 0 {
    number_fits(digits[1..], bases[1..])
    first_factor(bases)
  }
}

// Dividing that number gives back each digit.
pub proof fn digit_reads_back(digits: [Int], bases: [Size], at: Int) {
  require are_digits(digits, bases), 0 <= at < digits.size
  claim number_with(digits, bases) / product(bases[..at]) % bases[at] == digits[at]

  higher = number_with(digits[1..], bases[1..])
  index_splits(higher, digits[0], bases[0])
  if at > 0 {
    digit_reads_back(digits[1..], bases[1..], at - 1)
    first_factor(bases[..at])
    divides_in_turn(number_with(digits, bases), bases[0], product(bases[1..][..at - 1]))
  }
}

pub proof fn product_grows_with(bases: [Size], count: Int) {
  require 0 <= count <= bases.size
  claim if every base in bases { base > 0 } { product(bases[..count]) <= product(bases) }

  if count < bases.size { product_grows_with(bases[..bases.size - 1], count) }
}

proof fn first_factor(bases: [Size]) {
  require bases.size > 0
  claim product(bases) == bases[0] * product(bases[1..])

  if bases.size > 1 { first_factor(bases[..bases.size - 1]) }
}

proof fn divides_in_turn(n: Int, a: Int, b: Int) {
  require n >= 0, a > 0, b > 0
  claim n / (a * b) == n / a / b
}
