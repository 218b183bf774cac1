// Reads a rendered file back, as a preprocessor would, using none of the package's code.

import variants { Operator, Syntax }
import ./samples { Configuration }

pub type Guard = defined(Text) | undefined(Text) | all_of(List<Guard>) | any_of(List<Guard>)
pub data Branch { guard: Guard?, body: List<Node> }
pub type Node = line(Text) | chain(List<Branch>)

pub const terse = Syntax {
  open: "if <guard>",
  else_if: "elif <guard>",
  otherwise: "else",
  close: "end",
  on: "<name>",
  off: "!<name>",
  equals: "<name>_<value>",
  differs: "!<name>_<value>",
  all_of: Operator { between: " & " },
  any_of: Operator { between: " | " },
  group: "( <guard> )",
  stop: "stop <message>",
}

pub fn with_prefix_operators(syntax: Syntax) -> Syntax {
  Syntax {
    ..syntax,
    all_of: Operator { before: "all( ", between: " , ", after: " )" },
    any_of: Operator { before: "any( ", between: " , ", after: " )" },
    group: "<guard>",
  }
}

pub fn with_indentation(syntax: Syntax) -> Syntax {
  Syntax { ..syntax, close: none, indent: "\t", newline: "\r\n" }
}

// Reads a file in the terse syntax, with either kind of operator, and panics if its directives
// don't pair up.
pub fn read_file(file: Str) -> List<Node> {
  var rest = file.lines().map(line => copy line).reversed()
  nodes = read_body(edit rest)
  if not rest.is_empty() { panic("a directive is outside any chain") }
  nodes
}

// Reads a file in a syntax from `with_indentation`, by putting back the ends of its sections.
pub fn read_indented_file(file: Str) -> List<Node> {
  if file.count("\r\n") != file.lines().size { panic("a line doesn't end with CR LF") }

  var closed = "", depth = 0
  for line in file.lines() {
    text = line.trim_start()
    keyword = text.cut(' ').0

    // A later branch stands one level out, but is still inside its chain.
    chains = line.size - text.size + if keyword is "elif" | "else" { 1 } else { 0 }
    if chains > depth { panic("a line is indented too far") }
    closed.add("{"end\n".repeat(depth - chains)}{text}\n")
    depth = if keyword == "if" { chains + 1 } else { chains }
  }

  read_file(closed + "end\n".repeat(depth))
}

// `rest` is in reverse, so the next line is its last.
fn read_body(edit rest: List<Text>) -> List<Node> {
  var nodes = List<Node>()
  while rest.last() is some(next) and next.cut(' ').0 is not "elif" | "else" | "end" {
    line = pop(edit rest)
    nodes.push(if line.starts_with("if ") { read_chain(line, edit rest) } else { :line(line) })
  }

  nodes
}

fn read_chain(first: Str, edit rest: List<Text>) -> Node {
  var branches = List<Branch>(), directive = copy first
  while directive != "end" {
    if branches.any(branch => branch.guard is none) { panic("a branch follows an else") }
    var words = directive.words().map(word => copy word).reversed()
    guard: Guard? = if pop(edit words) == "else" { none } else { read_guard(edit words) }
    branches.push(Branch { guard, body: read_body(edit rest) })
    directive = pop(edit rest)
  }

  :chain(branches)
}

// Reads to the end of the words, or to a closing parenthesis.
fn read_guard(edit words: List<Text>) -> Guard {
  var parts = List<Guard>(), operators = Set<Text>()
  loop {
    parts.push(read_operand(edit words))
    operator = words.pop() else break
    if operator == ")" { break }
    operators.add(operator)
  }

  if operators.size > 1 { panic("operators are mixed without a group") }
  if parts.size == 1 {
    parts[0]
  } else if operators.has("&") {
    :all_of(parts)
  } else {
    :any_of(parts)
  }
}

fn read_operand(edit words: List<Text>) -> Guard {
  word = pop(edit words)
  match word {
    "(" => read_guard(edit words)
    "all(" => :all_of(read_arguments(edit words))
    "any(" => :any_of(read_arguments(edit words))
    else => if word.strip_prefix("!") is some(name) { :undefined(name) } else { :defined(word) }
  }
}

fn read_arguments(edit words: List<Text>) -> List<Guard> {
  var parts = List<Guard>()
  loop {
    parts.push(read_operand(edit words))
    separator = pop(edit words)
    if separator == ")" { return parts }
    if separator != "," { panic("arguments have no comma between them") }
  }
}

fn pop(edit rest: List<Text>) -> Text { rest.pop() else panic("the file or a guard ends too soon") }

pub fn Guard.holds(self, configuration: Configuration) -> Bool {
  match self {
    :defined(word) => configuration.has(word)
    :undefined(word) => not configuration.has(word)
    :all_of(parts) => parts.all(part => part.holds(configuration))
    :any_of(parts) => parts.any(part => part.holds(configuration))
  }
}

pub fn Branch.accepts(self, configuration: Configuration) -> Bool {
  guard = @guard else return true
  guard.holds(configuration)
}

pub fn active_lines(nodes: [Node], configuration: Configuration) -> List<Text> {
  var lines = List<Text>()
  for node in nodes {
    match node {
      :line(text) => lines.push(text)
      :chain(branches) => if branches.first_where(b => b.accepts(configuration)) is some(taken) {
        lines.append(active_lines(taken.body, configuration))
      }
    }
  }

  lines
}

test "the reader takes the first branch whose guard holds" {
  nodes = read_file("1\nif A & ( B | !C )\n2\nelif A\nif B\n3\nend\n4\nelse\n5\nend\n")
  expect active_lines(nodes, ["A"]) == ["1", "2"]
  expect active_lines(nodes, ["A", "C"]) == ["1", "4"]
  expect active_lines(nodes, ["B"]) == ["1", "5"]
}

test "the reader finds the same file in prefix operators and indentation" {
  expect read_indented_file(
    "if all( A , any( B , !C ) )\r\n\tif B\r\n\t\t1\r\nelse\r\n\t2\r\n3\r\n"
  ) == read_file("if A & ( B | !C )\nif B\n1\nend\nelse\n2\nend\n3\n")
}
