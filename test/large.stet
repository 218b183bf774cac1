// Renders long files with as many configurations as the default limit allows.

import variants { Condition, Document, Option, Pair, Syntax, c_preprocessor }

fn sixteen_flags() -> Document { Document.new(List.filled_by(16, i => Option.flag("F{i}"))) }

fn expect_text(actual: Str, expected: Str) {
  if actual != expected { panic("the file isn't the one that was expected") }
}

// Each round is a chain, whose line i is for the configurations whose first flag that's on is i.
fn render_chains(rounds: Int) {
  var document = sixteen_flags(), expected = ""
  for round in 0..rounds {
    var earlier = List<Condition>()
    for i in 0..16 {
      document.add(:all_of([:none_of(copy earlier), :on("F{i}")]), "{round}.{i}")
      earlier.push(:on("F{i}"))
      expected.add("{if i == 0 { "#if" } else { "#elif" }} defined(F{i})\n{round}.{i}\n")
    }

    document.add(:none_of(copy earlier), "{round}.none")
    expected.add("#else\n{round}.none\n#endif\n")
  }

  expect_text(document.render(c_preprocessor), expected)
}

// Holds if an odd number of these flags are on.
fn parity(from: Int, to: Int) -> Condition {
  max_depth 5

  if to - from == 1 { return :on("F{from}") }
  left = parity(from, (from + to) / 2)
  right = parity((from + to) / 2, to)
  :any_of([:all_of([left, :none_of([right])]), :all_of([:none_of([left]), right])])
}

// The condition has 256 tests, and a list of its alternatives would have half a million.
fn render_parity() {
  var document = sixteen_flags()
  document.add(parity(0, 16), "odd")
  if document.render(c_preprocessor).count("defined") > 256 { panic("the guard has grown") }
}

// Every line has to be told apart from the macros of all the values.
fn render_definitions() {
  var document = Document.new([:choice("OS", List.filled_by(65_536, i => "V{i}"))])
  text = List.filled_by(20_000, i => "#define OS_W{i} 1\n").join("")
  document.add(:always, text)
  expect_text(document.render(c_preprocessor), text)

  document.add(:always, "#undef OS_V65535")
  refusal = document.render(c_preprocessor) catch failure { "{failure}" }
  expect_text(refusal, "the line #undef OS_V65535 sets or unsets an option")
}

// Each value is tested once for being unset, and once at each of the 16 halvings.
fn render_checks() {
  var document = Document.new([:choice("OS", List.filled_by(65_536, i => "V{i}"))])
  document.add_checks()
  tests = document.render(c_preprocessor).count("defined")
  if tests != 65_536 * 17 { panic("the check of the choice has {tests} tests") }
}

// Each of those tests is looked up among as many pairs as there are values.
fn render_pairs() {
  var document = Document.new([:choice("OS", List.filled_by(65_536, i => "V{i}"))])
  document.add_checks()
  pairs = List.filled_by(65_536, i => Pair {
    subject: :value("OS", "V{i}"),
    test: "IS_{i}",
    opposite: "!IS_{i}",
  })

  tests = document.render(Syntax { ..c_preprocessor, pairs }).count("IS_")
  if tests != 65_536 * 17 {
    panic("the check of the choice has {tests} of the pairs' tests")
  }
}

fn main() {
  render_chains(300)
  render_parity()
  render_definitions()
  render_checks()
  render_pairs()
}
