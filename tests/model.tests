// Renders random documents, reads them back, and tries every configuration on them.

import random
import variants { Condition, Document, Option, Syntax }
import ./reader { Branch, Guard, Node, active_lines, read_file, terse }
import ./samples { Configuration, all_configurations, meets }

// Three values make strides that aren't powers of two, and one value makes a test that can't fail.
const platforms: List<Option> = [
  :flag("A"),
  :choice("BITS", ["16", "32", "64"]),
  :flag("B"),
  :choice("ONLY", ["ONE"]),
  :choice("OS", ["LINUX", "MAC", "BSD", "WIN"]),
  :flag("C"),
]

const syntaxes: List<Syntax> = [
  terse,
  Syntax { ..terse, else_if: none },
  Syntax { ..terse, otherwise: none },
  Syntax { ..terse, else_if: none, otherwise: none },
]

// Line i's text is the number i.
fn check_document(declared: [Option], rule: Condition, conditions: [Condition], syntax: Syntax) {
  allowed = all_configurations(declared).filter(configuration => meets(configuration, rule))
  if allowed.is_empty() {
    expect Document.new(declared, rule) fails :nothing_allowed
    return
  }

  var document = Document.new(declared, rule)
  for i, condition in conditions { document.add(condition, "{i}") }
  file = document.render(syntax)
  nodes = read_file(file)

  for configuration in allowed {
    var tagged = List<Text>()
    for i, condition in conditions {
      if meets(configuration, condition) { tagged.push("{i}") }
    }

    expect active_lines(nodes, configuration) == tagged
  }

  check_body(nodes, allowed, syntax)
  check_other_spellings(document, nodes, syntax)
  check_neighbors(file, conditions.map(condition => allowed.filter(c => meets(c, condition))))
}

// Each reads back as the same chains and guards, so it keeps the rules if the terse file does.
fn check_other_spellings(document: Document, nodes: [Node], syntax: Syntax) {
  prefix = reader.with_prefix_operators(syntax)
  expect read_file(document.render(prefix)) == nodes
  for operators in [syntax, prefix] {
    expect reader.read_indented_file(document.render(reader.with_indentation(operators))) == nodes
  }
}

// No impossible line is written, and no directive comes between equivalent neighbors.
fn check_neighbors(file: Str, wanted: [List<Configuration>]) {
  written = file.lines()
  var previous: Int? = none
  for i, configurations in wanted {
    expect written.count(line => line == "{i}") == if configurations.is_empty() { 0 } else { 1 }
    if configurations.is_empty() { continue }
    if previous is some(before) and wanted[before] == configurations {
      expect "\n{file}".contains("\n{before}\n{i}\n")
    }

    previous = i
  }
}

// `arriving` has the allowed configurations that get as far as these nodes.
fn check_body(nodes: [Node], arriving: [Configuration], syntax: Syntax) {
  var waiting = List<Configuration>()  // These took no branch of the previous node.
  for node in nodes {
    :chain(branches) = node else {
      waiting.clear()
      continue
    }

    // A chain that could have continued the previous one should have.
    leaves_some = waiting.any(c => not branches[0].accepts(c))
    if syntax.otherwise is not none or (syntax.else_if is not none and leaves_some) {
      expect arriving.any(c => branches[0].accepts(c) and not waiting.has(c))
    }

    waiting = copy arriving
    for branch in branches {
      taking = waiting.filter(configuration => branch.accepts(configuration))
      expect not taking.is_empty() and not branch.body.is_empty()
      if branch.guard is some(guard) {
        expect taking.size < waiting.size
        for shorter in with_a_part_left_out(guard) {
          expect waiting.filter(configuration => shorter.holds(configuration)) != taking
        }
      }

      // An else that holds nothing but a chain should have been an elif.
      if branch.guard is none and syntax.else_if is not none {
        expect branch.body is not [:chain(_)]
      }

      check_body(branch.body, taking, syntax)
      waiting.retain(configuration => not branch.accepts(configuration))
    }
  }
}

fn with_a_part_left_out(guard: Guard) -> List<Guard> {
  match guard {
    :defined(_) | :undefined(_) => []
    :all_of(parts) => shorter_lists(parts).map(list => Guard.all_of(list))
    :any_of(parts) => shorter_lists(parts).map(list => Guard.any_of(list))
  }
}

fn shorter_lists(parts: [Guard]) -> List<List<Guard>> {
  var lists = List<List<Guard>>()
  for i, part in parts {
    lists.push(parts[..i] + parts[i + 1..])
    for shorter in with_a_part_left_out(part) {
      lists.push(parts[..i] + [shorter] + parts[i + 1..])
    }
  }

  lists
}

fn check_random_document(edit rng: random.Rng, declared: [Option]) {
  rule = samples.random_rule(edit rng, declared)
  conditions = samples.random_conditions(edit rng, declared)
  for syntax in syntaxes { check_document(declared, rule, conditions, syntax) }
}

test "a random document keeps the rules" (seed: u32) {
  var rng = random.new(seed)
  for _ in 0..5 { check_random_document(edit rng, platforms) }
}

test "a random document with random options keeps the rules" (seed: u32) {
  var rng = random.new(seed)
  for _ in 0..5 {
    declared = samples.random_options(edit rng, 6)
    check_random_document(edit rng, declared)
  }
}
