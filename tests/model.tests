// Renders random documents, reads them back, and tries every configuration on them.

import random
import variants { Condition, Document, Option, Syntax }
import ./reader { Branch, Configuration, Guard, Node, active_lines, read_file, terse }

const flags: List<Text> = ["A", "B", "C"]
const systems: List<Text> = ["LINUX", "MAC", "BSD", "WIN"]

// Three values make strides that aren't powers of two, and one value makes a test that can't fail.
const widths: List<Text> = ["16", "32", "64"]

const declared: List<Option> = [
  :flag("A"),
  :choice("BITS", widths),
  :flag("B"),
  :choice("ONLY", ["ONE"]),
  :choice("OS", systems),
  :flag("C"),
]

const syntaxes: List<Syntax> = [
  terse,
  Syntax { ..terse, else_if: none },
  Syntax { ..terse, otherwise: none },
  Syntax { ..terse, else_if: none, otherwise: none },
]

fn all_configurations() -> List<Configuration> {
  var found: List<Configuration> = [[]]
  for option in declared {
    found = found.flat_map(words => match option {
      :flag(name) =>
        List<Configuration>.filled_by(2, i => if i == 0 { words } else { words + [name] })
      :choice(name, values) => values.map(value => words + ["{name}_{value}"])
    })
  }

  found
}

fn meets(configuration: Configuration, condition: Condition) -> Bool {
  match condition {
    :always => true
    :on(name) => configuration.has(name)
    :off(name) => not configuration.has(name)
    :equals(name, value) => configuration.has("{name}_{value}")
    :differs(name, value) => not configuration.has("{name}_{value}")
    :all_of(parts) => parts.all(part => meets(configuration, part))
    :any_of(parts) => parts.any(part => meets(configuration, part))
    :none_of(parts) => not parts.any(part => meets(configuration, part))
  }
}

fn random_condition(edit rng: random.Rng, depth: Int) -> Condition {
  kind = rng.below(if depth == 0 { 16 } else { 32 })
  if kind >= 16 {
    parts = List.filled_by(rng.below(4), _ => random_condition(edit rng, depth - 1))
    return if kind < 23 {
      :all_of(parts)
    } else if kind < 29 {
      :any_of(parts)
    } else {
      :none_of(parts)
    }
  }

  match kind {
    0..=3 => :on(flags[rng.below(3)])
    4..=6 => :off(flags[rng.below(3)])
    7..=10 => :equals("OS", systems[rng.below(4)])
    11 => :differs("OS", systems[rng.below(4)])
    12 => :equals("BITS", widths[rng.below(3)])
    13 => :differs("BITS", widths[rng.below(3)])
    14 => :equals("ONLY", "ONE")
    else => :always
  }
}

// Each line's condition is made of a few that the lines share, so neighbors are often related.
fn random_conditions(edit rng: random.Rng) -> List<Condition> {
  themes = List.filled_by(1 + rng.below(4), _ => random_condition(edit rng, rng.below(4)))
  List.filled_by(rng.below(12), _ => {
    var parts = List<Condition>()
    for theme in themes {
      match rng.below(4) {
        0 => parts.push(theme)
        1 => parts.push(:none_of([theme]))
        else => {}
      }
    }

    if rng.below(2) == 0 { parts.push(random_condition(edit rng, rng.below(3))) }
    Condition.all_of(parts)
  })
}

// Line i's text is the number i.
fn check_document(rule: Condition, conditions: [Condition], syntax: Syntax) {
  allowed = all_configurations().filter(configuration => meets(configuration, rule))
  if allowed.is_empty() {
    expect Document.new(declared, rule) fails :nothing_allowed
    return
  }

  var document = Document.new(declared, rule)
  for i, condition in conditions { document.add(condition, "{i}") }
  file = document.render(syntax)
  nodes = read_file(file)

  for configuration in allowed {
    var tagged = List<Text>()
    for i, condition in conditions {
      if meets(configuration, condition) { tagged.push("{i}") }
    }

    expect active_lines(nodes, configuration) == tagged
  }

  check_body(nodes, allowed, syntax)
  check_neighbors(file, conditions.map(condition => allowed.filter(c => meets(c, condition))))
}

// No impossible line is written, and no directive comes between equivalent neighbors.
fn check_neighbors(file: Str, wanted: [List<Configuration>]) {
  written = file.lines()
  var previous: Int? = none
  for i, configurations in wanted {
    expect written.count(line => line == "{i}") == if configurations.is_empty() { 0 } else { 1 }
    if configurations.is_empty() { continue }
    if previous is some(before) and wanted[before] == configurations {
      expect "\n{file}".contains("\n{before}\n{i}\n")
    }

    previous = i
  }
}

// `arriving` has the allowed configurations that get as far as these nodes.
fn check_body(nodes: [Node], arriving: [Configuration], syntax: Syntax) {
  var waiting = List<Configuration>()  // These took no branch of the previous node.
  for node in nodes {
    :chain(branches) = node else {
      waiting.clear()
      continue
    }

    // A chain that could have continued the previous one should have.
    if syntax.otherwise is not none {
      expect arriving.any(c => branches[0].accepts(c) and not waiting.has(c))
    }

    waiting = copy arriving
    for branch in branches {
      taking = waiting.filter(configuration => branch.accepts(configuration))
      expect not taking.is_empty() and not branch.body.is_empty()
      if branch.guard is some(guard) {
        expect taking.size < waiting.size
        for shorter in with_a_part_left_out(guard) {
          expect waiting.filter(configuration => shorter.holds(configuration)) != taking
        }
      }

      // An else that holds nothing but a chain should have been an elif.
      if branch.guard is none and syntax.else_if is not none {
        expect branch.body is not [:chain(_)]
      }

      check_body(branch.body, taking, syntax)
      waiting.retain(configuration => not branch.accepts(configuration))
    }
  }
}

fn with_a_part_left_out(guard: Guard) -> List<Guard> {
  match guard {
    :defined(_) | :undefined(_) => []
    :all_of(parts) => shorter_lists(parts).map(list => Guard.all_of(list))
    :any_of(parts) => shorter_lists(parts).map(list => Guard.any_of(list))
  }
}

fn shorter_lists(parts: [Guard]) -> List<List<Guard>> {
  var lists = List<List<Guard>>()
  for i, part in parts {
    lists.push(parts[..i] + parts[i + 1..])
    for shorter in with_a_part_left_out(part) {
      lists.push(parts[..i] + [shorter] + parts[i + 1..])
    }
  }

  lists
}

test "a random document keeps the rules" (seed: u32) {
  var rng = random.new(seed)
  for _ in 0..5 {
    rule: Condition = if rng.below(2) == 0 { :always } else { random_condition(edit rng, 2) }
    conditions = random_conditions(edit rng)
    for syntax in syntaxes { check_document(rule, conditions, syntax) }
  }
}
