// Renders random documents, reads them back, and tries every configuration on them.

import random
import variants { Condition, Document, Option, Pair, Requirement, Subject, Syntax }
import ./reader { Branch, Guard, Node, active_lines, read_file, terse }
import ./samples { Configuration, all_builds, all_configurations, meets }

// Three values make strides that aren't powers of two, and one value makes a test that can't fail.
const platforms: List<Option> = [
  :flag("A"),
  :choice("BITS", ["16", "32", "64"]),
  :flag("B"),
  :choice("ONLY", ["ONE"]),
  :choice("OS", ["LINUX", "MAC", "BSD", "WIN"]),
  :flag("C"),
]

const syntaxes: List<Syntax> = [
  terse,
  Syntax { ..terse, else_if: none },
  Syntax { ..terse, otherwise: none },
  Syntax { ..terse, else_if: none, otherwise: none },
]

// Line i's text is the number i.
fn check_document(declared: [Option], rule: Condition, conditions: [Condition], syntax: Syntax) {
  allowed = all_configurations(declared).filter(configuration => meets(configuration, rule))
  if allowed.is_empty() {
    expect Document.new(declared, rule) fails :nothing_allowed
    return
  }

  var document = Document.new(declared, rule)
  for i, condition in conditions { document.add(condition, "{i}") }
  file = document.render(syntax)
  nodes = read_file(file)

  for configuration in allowed {
    var tagged = List<Text>()
    for i, condition in conditions {
      if meets(configuration, condition) { tagged.push("{i}") }
    }

    expect active_lines(nodes, configuration) == tagged
  }

  check_body(nodes, allowed, syntax)
  check_other_spellings(document, nodes, syntax)
  check_neighbors(file, conditions.map(condition => allowed.filter(c => meets(c, condition))))
}

// Each reads back as the same chains and guards, so it keeps the rules if the terse file does.
fn check_other_spellings(document: Document, nodes: [Node], syntax: Syntax) {
  prefix = reader.with_prefix_operators(syntax)
  expect read_file(document.render(prefix)) == nodes
  for operators in [syntax, prefix] {
    expect reader.read_indented_file(document.render(reader.with_indentation(operators))) == nodes
  }
}

// No impossible line is written, and no directive comes between equivalent neighbors.
fn check_neighbors(file: Str, wanted: [List<Configuration>]) {
  written = file.lines()
  var previous: Int? = none
  for i, configurations in wanted {
    expect written.count(line => line == "{i}") == if configurations.is_empty() { 0 } else { 1 }
    if configurations.is_empty() { continue }
    if previous is some(before) and wanted[before] == configurations {
      expect "\n{file}".contains("\n{before}\n{i}\n")
    }

    previous = i
  }
}

// `arriving` has the allowed configurations that get as far as these nodes.
fn check_body(nodes: [Node], arriving: [Configuration], syntax: Syntax) {
  var waiting = List<Configuration>()  // These took no branch of the previous node.
  for node in nodes {
    :chain(branches) = node else {
      waiting.clear()
      continue
    }

    // A chain that could have continued the previous one should have.
    leaves_some = waiting.any(c => not branches[0].accepts(c))
    if syntax.otherwise is not none or (syntax.else_if is not none and leaves_some) {
      expect arriving.any(c => branches[0].accepts(c) and not waiting.has(c))
    }

    waiting = copy arriving
    for branch in branches {
      taking = waiting.filter(configuration => branch.accepts(configuration))
      expect not taking.is_empty() and not branch.body.is_empty()
      if branch.guard is some(guard) {
        expect taking.size < waiting.size
        for shorter in with_a_part_left_out(guard) {
          expect waiting.filter(configuration => shorter.holds(configuration)) != taking
        }
      }

      // An else that holds nothing but a chain should have been an elif.
      if branch.guard is none and syntax.else_if is not none {
        expect branch.body is not [:chain(_)]
      }

      check_body(branch.body, taking, syntax)
      waiting.retain(configuration => not branch.accepts(configuration))
    }
  }
}

fn with_a_part_left_out(guard: Guard) -> List<Guard> {
  match guard {
    :defined(_) | :undefined(_) => []
    :all_of(parts) => shorter_lists(parts).map(list => Guard.all_of(list))
    :any_of(parts) => shorter_lists(parts).map(list => Guard.any_of(list))
  }
}

fn shorter_lists(parts: [Guard]) -> List<List<Guard>> {
  var lists = List<List<Guard>>()
  for i, part in parts {
    lists.push(parts[..i] + parts[i + 1..])
    for shorter in with_a_part_left_out(part) {
      lists.push(parts[..i] + [shorter] + parts[i + 1..])
    }
  }

  lists
}

fn check_random_document(edit rng: random.Rng, declared: [Option]) {
  rule = samples.random_rule(edit rng, declared)
  conditions = samples.random_conditions(edit rng, declared)
  for syntax in syntaxes { check_document(declared, rule, conditions, syntax) }
}

test "a random document keeps the rules" (seed: u32) {
  var rng = random.new(seed)
  for _ in 0..5 { check_random_document(edit rng, platforms) }
}

test "a random document with random options keeps the rules" (seed: u32) {
  var rng = random.new(seed)
  for _ in 0..5 {
    declared = samples.random_options(edit rng, 6)
    check_random_document(edit rng, declared)
  }
}

// Its texts are the terse syntax's own, with a mark after each.
fn marked_pair(subject: Subject, mark: Str) -> Pair {
  word = match subject {
    :flag(name) => name
    :value(name, value) => "{name}_{value}"
  }

  Pair { subject, test: "{word}{mark}", opposite: "!{word}{mark}" }
}

test "random pairs replace all of their own tests, and change nothing else" (seed: u32) {
  var rng = random.new(seed)
  declared = samples.random_options(edit rng, 6)
  pairs = samples.random_subjects(edit rng, declared).map(subject => marked_pair(subject, "*"))
  var document = Document.new(declared)
  for i, condition in samples.random_conditions(edit rng, declared) {
    document.add(condition, "{i}")
  }

  for syntax in syntaxes {
    file = document.render(Syntax { ..syntax, pairs })
    expect read_file(file.replace("*", "")) == read_file(document.render(syntax))
    for word in file.words() {
      expect not pairs.any(pair => pair.test == "{word}*" or pair.opposite == "{word}*")
    }
  }
}

// The stops whose messages apply to a build, in their order.
fn stops_for(
  build: Configuration,
  declared: [Option],
  requirements: [Requirement],
  rule: Condition,
) -> List<Text> {
  var stops = List<Text>()
  for option in declared {
    if option is :choice(name, values) and values.count(value => build.has("{name}_{value}")) != 1 {
      stops.push("stop {name} must be exactly one of {values.join(", ")}")
    }
  }

  for requirement in requirements {
    if not meets(build, requirement.condition) { stops.push("stop {requirement.message}") }
  }

  if not meets(build, rule) { stops.push("stop this configuration is not allowed") }
  stops
}

fn check_checks(
  declared: [Option],
  requirements: [Requirement],
  rule: Condition,
  conditions: [Condition],
  syntax: Syntax,
) {
  builds = all_builds(declared, syntax)
  applying = builds.map(build => stops_for(build, declared, requirements, rule))
  if not applying.has([]) {
    expect Document.new(declared, rule, requirements: requirements) fails :nothing_allowed
    return
  }

  var document = Document.new(declared, rule, requirements: requirements), alone = copy document
  alone.add_checks()
  checks = alone.render(syntax)
  nodes = read_file(checks)
  for at, build in builds {
    stops = active_lines(nodes, build)
    expect stops.first() == applying[at].first()
    expect stops.size <= 1 or (syntax.else_if is none and syntax.otherwise is none)
  }

  // Each check is the first to apply to some build, and its guard has nothing to spare.
  for line in checks.lines() {
    if line.starts_with("stop ") { expect applying.any(stops => stops.first() == line) }
  }

  check_body(nodes, builds, syntax)
  check_other_spellings(alone, nodes, syntax)

  // The same lines with no checks, and with the requirements as a part of `allowed`.
  whole_rule = Condition.all_of(requirements.map(it => it.condition) + [rule])
  var plain = Document.new(declared, whole_rule)
  for i, condition in conditions { plain.add(condition, "{i}") }

  // The checks are asked for before each line in turn.
  allowed = all_configurations(declared).filter(configuration => meets(configuration, whole_rule))
  var head = "", first_guarded: Text? = none
  for at, condition in conditions {
    var checked = copy document
    if first_guarded is some(line) {
      expect checked.add_checks() fails :after_guarded_line(line)
    } else {
      checked.add_checks()
      for i in at..conditions.size { checked.add(conditions[i], "{i}") }
      expect checked.render(syntax) == head + checks + try plain.render(syntax).strip_prefix(head)
    }

    document.add(condition, "{at}")
    getting = allowed.count(configuration => meets(configuration, condition))
    if getting == allowed.size { head.add("{at}\n") }
    if 0 < getting < allowed.size and first_guarded is none { first_guarded = "{at}" }
  }
}

test "random checks give every build the first message that applies" (seed: u32) {
  var rng = random.new(seed)
  declared = [Option.flag("X")] + samples.random_options(edit rng, 2) + [Option.flag("Y")]
  rule = samples.random_rule(edit rng, declared)
  ruled_out = samples.random_conditions(edit rng, declared).filter(it => it != :all_of([]))
  requirements = List.filled_by(min(ruled_out.size, 4), i => Requirement {
    condition: :none_of([ruled_out[i]]),
    message: "{i}",
  })

  conditions = samples.random_conditions(edit rng, declared)
  can_have_several_values = rng.below(2) == 0
  pairs = samples.random_subjects(edit rng, declared).map(subject => marked_pair(subject, ""))
  for syntax in syntaxes {
    unpaired = Syntax { ..syntax, can_have_several_values }
    check_checks(declared, requirements, rule, conditions, unpaired)
    check_checks(declared, requirements, rule, conditions, Syntax { ..unpaired, pairs })
  }
}
