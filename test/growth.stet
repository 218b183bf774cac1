// Checks that the time to render a file grows no faster than its length.

import variants { Condition, Document, Syntax, c_preprocessor }

// A file whose lines have these conditions, over and over.
data Pattern { allowed: Condition, conditions: List<Condition>, syntax: Syntax = c_preprocessor }

fn Pattern.time(self, files: Size, lines: Size) -> Duration {
  var document = Document.new([:flag("A"), :flag("B")], @allowed)
  for i in 0..lines { document.add(@conditions[i % @conditions.size], "x") }

  start = Clock.monotonic()
  for _ in 0..files { _ = document.render(@syntax) }
  Clock.monotonic() - start
}

// One long file should take as long as 16 short ones, and would take 16 times that if it were
// quadratic. A busy machine can spoil any one measurement, so it has several tries.
fn Pattern.check(self) {
  for _ in 0..10 {
    if @time(files: 1, lines: 3200) < @time(files: 16, lines: 200) * 4 { return }
  }

  panic("the time grows faster than the file, for {@conditions} where {@allowed}")
}

fn main() {
  // B implies A, so all the lines share a test that only half of them mention.
  Pattern {
    allowed: :any_of([:on("A"), :off("B")]),
    conditions: [:on("B"), :all_of([:on("A"), :off("B")])],
  }.check()
}
