// Checks that the time to render a file grows no faster than its length.

import variants { Condition, Document, Syntax, c_preprocessor }

// A file whose lines have these conditions, over and over.
data Pattern { allowed: Condition, conditions: List<Condition>, syntax: Syntax }

fn Pattern.time(self, files: Size, lines: Size) -> Duration {
  var document = Document.new([:flag("A"), :flag("B")], @allowed)
  for i in 0..lines { document.add(@conditions[i % @conditions.size], "x") }

  start = Clock.monotonic()
  for _ in 0..files { _ = document.render(@syntax) }
  Clock.monotonic() - start
}

// One long file should take as long as 16 short ones, and would take 16 times that if it were
// quadratic. A busy machine can spoil any one measurement, so it has several tries.
fn Pattern.check(self) {
  for _ in 0..10 {
    if @time(files: 1, lines: 3200) < @time(files: 16, lines: 200) * 4 { return }
  }

  panic("the time grows faster than the file, for {@conditions} where {@allowed}")
}

const syntaxes: List<Syntax> = [
  c_preprocessor,
  Syntax { ..c_preprocessor, else_if: none },
  Syntax { ..c_preprocessor, otherwise: none },
]

// The conditions that have the flag on, have it off, or don't care.
fn tests_of(flag: Str) -> List<Condition> { [:on(flag), :off(flag), :always] }

// Tries every pair of these conditions, with each of them ruled out in turn. That ties the flags
// together, so that lines can share a test which only some of them mention.
fn main() {
  conditions = tests_of("A").flat_map(a => tests_of("B").map(b => Condition.all_of([a, b])))
  for ruled_out in conditions {
    is_everything = ruled_out == :all_of([:always, :always])
    allowed: Condition = if is_everything { :always } else { :none_of([ruled_out]) }
    for first in conditions {
      for second in conditions {
        for syntax in syntaxes {
          Pattern { allowed: copy allowed, conditions: [copy first, copy second], syntax }.check()
        }
      }
    }
  }
}
