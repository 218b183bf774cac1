// Finds where a statement reads the status of the one before it, which a guard's test would
// replace.

import ./delimiters { HereDocument }
import ./syntax { Syntax }

// What one line does with the status. The scanner shows it each part of the line in turn.
pub type LineStatus {
  pub readonly is_read: Bool = false,  // The line reads the status from before its statement.

  is_set: Bool = false,      // One of the statement's own commands has ended.
  is_ignored: Bool = false,  // No mark counts in the rest of the line.
  is_doubled: Bool = false,  // The next byte is the second of two, as in $$, and begins no mark.
}

// This is for a statement's first line.
pub fn LineStatus.new() -> LineStatus { LineStatus {} }

// This is for the next line of the same statement.
pub fn LineStatus.carried_over(self) -> LineStatus { LineStatus { is_set: @is_set } }

// `code` has nothing that's quoted or escaped. The && of $((a && b)) ends no command.
pub fn LineStatus.read_plain(edit self, code: [u8], is_in_expansion: Bool, syntax: Syntax) {
  if has_any(code, syntax.status.ignored_after) { @is_ignored = true }
  if not is_in_expansion and has_any(code, syntax.status.set_after) { @is_set = true }
}

// Most code lacks even a mark's first byte, which is quicker to look for.
fn has_any(code: [u8], marks: [Text]) -> Bool {
  marks.any(mark => code.has(mark[0]) and code.contains(mark))
}

// `rest` begins in code or in a string that has escapes, and isn't escaped.
pub fn LineStatus.look_at(edit self, rest: [u8], syntax: Syntax) {
  if not @is_set { @find_mark(rest, syntax) }
}

// Says whether a here-document that's opened at this point could read the status. Its body gets the
// status that there was at its mark, whatever follows that in the line.
pub fn LineStatus.reaches(self, document: HereDocument) -> Bool {
  not @is_set and not document.is_quoted
}

// Reads a line of a here-document that the status reaches.
pub fn LineStatus.read_body(edit self, text: [u8], syntax: Syntax) {
  var at = 0
  while at < text.size {
    @find_mark(text[at..], syntax)
    at += syntax.escaped_by(text[at..]) else 1
  }
}

fn LineStatus.find_mark(edit self, rest: [u8], syntax: Syntax) {
  if @is_ignored or replace(edit @is_doubled, false) { return }
  for mark in syntax.status.marks {
    if rest[0] != mark[0] { continue }
    if rest.starts_with(mark) { @is_read = true }
    if rest.get(1) == mark[0] { @is_doubled = true }
  }
}

// Says whether a whole line of code, such as fi, runs no command.
pub fn keeps_status(bare: [u8], syntax: Syntax) -> Bool {
  syntax.status.kept_by.any(line => line.bytes == bare.trim())
}
