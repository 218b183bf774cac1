// Finds lines of the user's that would break the directives around them.

import ./assignments { Assignments }
import ./checked_syntax { CheckedSyntax }
import ./keywords { Role, begins_with_any, role_of_code }
import ./patterns { is_whole_at }
import ./reading { Reading }
import ./steps { Draft, Step }
import ./syntax { Syntax }

// Each case holds the line that's at fault.
pub type Clash =
  | continues_into_directive(Text)
  | open_across_directive(Text)
  | unpaired_directive(Text)
  | empty_branch(Text)
  | indented_after_directive(Text)
  | unfinished_statement(Text)
  | changes_option(Text)
  | cancels_indent(Text)
  | reads_lost_status(Text)

Clash is Shown {
  fn text(self) -> Text {
    match self {
      :continues_into_directive(line) => "a directive would be read as the rest of the line {line}"
      :open_across_directive(line) =>
        "a guard changes inside a string or a comment that goes on from the line {line}"
      :unpaired_directive(line) => "the line {line} has no partner under the same guard"
      :empty_branch(line) => "the branch {line} has no statement, and the syntax has no filler"
      :indented_after_directive(line) =>
        "the line {line} is indented, and a guard changes before it"
      :unfinished_statement(line) =>
        "a guard changes inside a statement that goes on from the line {line}"
      :changes_option(line) => "the line {line} sets or unsets an option"
      :cancels_indent(line) => "the line {line} has a form feed, which cancels its guard's indent"
      :reads_lost_status(line) =>
        "the line {line} would read a guard's status, and not that of the statement before it"
    }
  }
}

// If several lines are at fault, the order of these checks decides which one the user sees.
pub fn check_lines(draft: Draft, readings: [Reading], checked: CheckedSyntax) fails Clash {
  steps = draft.steps
  syntax = checked.syntax
  check_continuations(steps, readings)
  check_spans(steps, readings)
  check_finished(steps, readings)
  if syntax.keywords is not none { check_partners(steps, readings, syntax) }
  if syntax.ends_by_indentation() {
    check_first_statements(steps, readings, syntax)
    check_form_feeds(steps, readings, syntax)
  }

  if not syntax.assignments.is_empty() { check_assignments(steps, readings, checked) }
  if not syntax.status.marks.is_empty() { check_status(draft, readings, syntax) }
}

// An open chain, either the package's or the user's. Each field is a way to leave it with the
// status of a guard's test.
data Exits { by_branch: Bool = false, by_no_branch: Bool = false }

// Some allowed configuration takes each branch, and some takes none if there's no else, so there's
// no need to follow them one by one. A filler only ever follows a test.
fn check_status(draft: Draft, readings: [Reading], syntax: Syntax) {
  // The status is lost if some configuration has run a test since its last statement.
  var is_lost = false, was_lost_at_statement = false, chains = List<Exits>()
  for at, step in draft.steps {
    reading = readings[at]
    is_directive = step is not :line(_)
    match role_of(step, reading, syntax) {
      none => {}
      some(:opening) => {
        chains.push(Exits { by_no_branch: is_directive })
        if is_directive { is_lost = true }
      }
      some(:branching) => {
        if chains.pop() is some(exits) {
          by_branch = exits.by_branch or is_lost
          chains.push(Exits { by_branch, by_no_branch: step is :else_if(_) })
        }

        is_lost = is_directive
      }
      some(:closing) => if chains.pop() is some(exits) {
        is_lost = is_lost or exits.by_branch or exits.by_no_branch
      }
    }

    :line(text) = step else continue
    if syntax.is_statement(reading.code) and reading.unfinished_by is none {
      was_lost_at_statement = is_lost
      if not reading.keeps_status { is_lost = false }
    }

    // No allowed configuration runs a stop.
    if reading.reads_status and was_lost_at_statement and at >= draft.checks_end {
      fail Clash.reads_lost_status(text)
    }
  }
}

// Inside brackets, DEBUG=True is an argument and not a statement.
fn check_assignments(steps: [Step], readings: [Reading], checked: CheckedSyntax) {
  changes = Assignments.new(checked)
  for at, reading in readings {
    if steps[at] is :line(text) and not reading.is_in_brackets and changes.matches(reading.code) {
      fail Clash.changes_option(text)
    }
  }
}

// With no directive to close a section, the next statement has to. One that's indented would join
// the section, and an else of the user's would go on with its chain. As the first in a branch,
// either would be cut off from the block that it belongs to.
fn check_first_statements(steps: [Step], readings: [Reading], syntax: Syntax) {
  branching = [syntax.else_if, syntax.otherwise].filter_map(template => template)
  var follows_directive = false
  for at, step in steps {
    code = readings[at].code
    if step is not :line(_) { follows_directive = true }
    if follows_directive and step is :line(text) and syntax.is_statement(code) {
      if text[0].is_space() or text.starts_with(syntax.indent) {
        fail Clash.indented_after_directive(text)
      }

      is_clause = syntax.clauses.any(word => is_whole_at(code, 0, word))
      if is_clause or begins_with_any(code, branching) { fail Clash.unpaired_directive(text) }
      follows_directive = false
    }
  }
}

// Python counts a statement's indent from the last form feed in it.
fn check_form_feeds(steps: [Step], readings: [Reading], syntax: Syntax) {
  var depth = 0
  for at, reading in readings {
    match steps[at] {
      :open(_) => depth += 1
      :close => depth -= 1
      :else_if(_) | :otherwise => {}
      :line(text) => if depth > 0
          and not reading.is_in_brackets
          and syntax.is_statement(reading.code) {
        indent = text[..text.size - text.trim_start().size]
        if indent.contains("\u{c}") { fail Clash.cancels_indent(text) }
      }
    }
  }
}

// Any mark counts, even one that the scanner ignores, since C continues a line comment too.
fn check_continuations(steps: [Step], readings: [Reading]) {
  for at in 1..steps.size {
    if steps[at - 1] is :line(text)
        and steps[at] is not :line(_)
        and readings[at - 1].continuation is not :absent {
      fail Clash.continues_into_directive(text)
    }
  }
}

fn check_spans(steps: [Step], readings: [Reading]) {
  var first_line: Str = ""
  for at, step in steps {
    if step is :line(text) {
      if readings[at].place is :new_line | :continued_line { first_line = text }
    } else if readings[at].place is :in_string | :in_comment {
      fail Clash.open_across_directive(first_line)
    }
  }
}

fn check_finished(steps: [Step], readings: [Reading]) {
  for at, step in steps {
    if step is not :line(_) and readings[at].unfinished_by is some(earlier) {
      :line(text) = steps[earlier] else panic("only a line leaves a statement unfinished")
      fail Clash.unfinished_statement(text)
    }
  }
}

// A directive of the user's needs its partners in the same branch, or it would take the package's.
// Outside all guards it can't do that, so a file may be a fragment of a larger one.
fn check_partners(steps: [Step], readings: [Reading], syntax: Syntax) {
  // For each open branch, the lines in it that opened a section which is still open.
  var branches = List<List<Text>>()
  for at, step in steps {
    if step is :else_if(_) | :otherwise | :close {
      unclosed = branches.pop() else panic("a branch ends only inside a chain")
      if unclosed.last() is some(text) { fail Clash.unpaired_directive(text) }
    }

    match step {
      :open(_) | :else_if(_) | :otherwise => branches.push([])
      :close => {}
      :line(text) => if not branches.is_empty()
          and role_of(step, readings[at], syntax) is some(role) {
        track_sections(edit branches[branches.size - 1], text, role)
      }
    }
  }
}

fn track_sections(edit unclosed: List<Text>, line: Str, role: Role) {
  match role {
    :opening => unclosed.push(line)
    :branching => if unclosed.is_empty() { fail Clash.unpaired_directive(line) }
    :closing => if unclosed.pop() is none { fail Clash.unpaired_directive(line) }
  }
}

fn role_of(step: Step, reading: Reading, syntax: Syntax) -> Role? {
  match step {
    :open(_) => :opening
    :else_if(_) | :otherwise => :branching
    :close => :closing
    :line(_) => role_of_code(reading.code, reading.is_closed_inline, syntax)
  }
}
