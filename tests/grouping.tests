// A test or an operator has to mean the same inside an operator as it does alone.

import random { Rng }
import variants { Condition, Document, Operator, Syntax, SyntaxError, c_preprocessor }
import ./custom_syntaxes { groupless_c, nonzero_c }
import ./languages { python, shell }
import ./reader { active_lines, read_file, terse }
import ./rendering { directive_for }
import ./samples { all_configurations, meets }

const asan_alone: Condition = :all_of([:off("DEBUG"), :on("ASAN")])

test "a template with an operator is grouped inside another, and not alone" {
  expect directive_for(asan_alone, nonzero_c)
    == "#if (!defined(DEBUG) || !DEBUG) && (defined(ASAN) && ASAN)"
  expect directive_for(:off("DEBUG"), nonzero_c) == "#if !defined(DEBUG) || !DEBUG"
  expect directive_for(asan_alone, c_preprocessor) == "#if !defined(DEBUG) && defined(ASAN)"
}

test "an operator needs no spaces, and only the template that has it is grouped" {
  expect directive_for(asan_alone, Syntax { ..python, on: "(<name>)or(ALL)" })
    == "if not DEBUG and ((ASAN)or(ALL)):"
  expect directive_for(asan_alone, Syntax { ..shell, on: "is <name>||is ALL" })
    == `if [ -z "$DEBUG" ] && { is ASAN||is ALL; }; then`
}

test "an operator that's a word counts only as a whole one" {
  on = each("vendor.<name>", "order.<name>", "<name>_or_x", "<name>or", "and<name>", "éor.<name>")
  syntax = Syntax { ..python, on, off: "not {on}" }
  expect directive_for(:all_of([:on("DEBUG"), :on("ASAN")]), syntax)
    == "if {on.replace("<name>", "DEBUG")} and {on.replace("<name>", "ASAN")}:"
}

test "the comma of two prefix forms is no operator" {
  syntax = Syntax {
    ..c_preprocessor,
    on: "any(<name>, ALL)",
    off: "eq(<name>, 0)",
    all_of: Operator { before: "all(", between: ", ", after: ")" },
    any_of: Operator { before: "any(", between: ", ", after: ")" },
  }

  expect directive_for(asan_alone, syntax) == "#if all(eq(DEBUG, 0), (any(ASAN, ALL)))"
  expect directive_for(asan_alone, Syntax { ..syntax, group: "<guard>" })
    == "#if all(eq(DEBUG, 0), any(ASAN, ALL))"
}

test "an operator that's only a space isn't found in every template" {
  syntax = Syntax { ..c_preprocessor, on: "<name> ALL", any_of: Operator { between: " " } }
  expect directive_for(asan_alone, syntax) == "#if !defined(DEBUG) && (ASAN ALL)"
}

const mac: Condition = :equals("OS", "MAC")
const either_and_mac: Condition = :all_of([:any_of([:on("DEBUG"), :on("ASAN")]), mac])
const both_or_mac: Condition = :any_of([:all_of([:on("DEBUG"), :on("ASAN")]), mac])

test "with no group, an inner operator borrows the other's brackets if it has none" {
  expect directive_for(either_and_mac, groupless_c)
    == "#if ((defined(DEBUG) || defined(ASAN)) && defined(OS_MAC))"
  expect directive_for(both_or_mac, groupless_c)
    == "#if (defined(DEBUG) && defined(ASAN)) || defined(OS_MAC)"
}

test "an inner operator is refused if those brackets would make it the other operator" {
  syntax = Syntax {
    ..groupless_c,
    all_of: Operator { before: "all(", between: ", ", after: ")" },
    any_of: Operator { between: each(", ", ",") },
  }

  expect directive_for(either_and_mac, syntax) fails SyntaxError(:no_grouping)
  expect directive_for(both_or_mac, syntax) succeeds
}

test "a test is left bare between prefix forms only if their commas are spaced alike" {
  (between, operand) = each((", ", "any(ASAN, ALL)"), (",", "any(any(ASAN, ALL))"))
  syntax = Syntax {
    ..groupless_c,
    on: "any(<name>, ALL)",
    all_of: Operator { before: "all(", between: ", ", after: ")" },
    any_of: Operator { before: "any(", between, after: ")" },
  }

  expect directive_for(asan_alone, syntax) == "#if all(!defined(DEBUG), {operand})"
}

// It means what the plain template does, since no configuration has NEVER.
fn random_template(edit rng: Rng, plain: Str) -> Text {
  forms = ["@", "NEVER | @", "@ | NEVER", "!NEVER & @", "@ & @", "( NEVER ) | ( @ & @ )"]
  spaced = forms[rng.below(forms.size)].replace("@", plain)
  if rng.below(2) == 0 { spaced } else { spaced.replace(" | ", "|").replace(" & ", "&") }
}

// With a group, any operator will do. With none, at least one has to be enclosed.
fn random_grouping(edit rng: Rng) -> Syntax {
  ways = 1 + rng.below(7)
  Syntax {
    ..terse,
    group: if ways & 1 == 0 { "<guard>" } else { terse.group },
    all_of: if ways & 2 == 0 { terse.all_of } else { enclosed(terse.all_of) },
    any_of: if ways & 4 == 0 { terse.any_of } else { enclosed(terse.any_of) },
  }
}

fn enclosed(operator: Operator) -> Operator { Operator { ..operator, before: "( ", after: " )" } }

// The reader gives neither operator precedence, and panics if they're mixed without a group.
fn check_random_spelling(edit rng: Rng) {
  syntax = Syntax {
    ..random_grouping(edit rng),
    on: random_template(edit rng, terse.on),
    off: random_template(edit rng, terse.off),
    equals: random_template(edit rng, terse.equals),
    differs: random_template(edit rng, terse.differs),
  }

  options = samples.random_options(edit rng, 5)
  conditions = samples.random_conditions(edit rng, options)
  lines = List.filled_by(conditions.size, i => (conditions[i], "{i}"))
  var document = Document.new(options)
  for (condition, text) in lines { document.add(condition, text) }

  nodes = read_file(document.render(syntax).replace("|", " | ").replace("&", " & "))
  for configuration in all_configurations(options) {
    tagged = lines.filter(((condition, _)) => meets(configuration, condition))
    expect active_lines(nodes, configuration) == tagged.map(((_, text)) => text)
  }
}

test "every configuration gets its lines, however tests and operators are written" (seed: u32) {
  var rng = random.new(seed)
  for _ in 0..20 { check_random_spelling(edit rng) }
}
