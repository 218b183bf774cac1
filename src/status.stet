// Finds where a statement reads the status of the one before it, which a guard's test would
// replace.

import ./syntax { Status }

// The scanner tells this what it finds in a statement.
pub type StatusReader {
  status: read Status,
  pub readonly is_set: Bool = false,  // One of the statement's own commands has ended.

  // These are about the latest line.
  pub readonly is_read: Bool = false,
  is_ignored: Bool = false,
  is_doubled: Bool = false,  // The next byte is the second of a pair, as in $$, and begins no mark.
}

pub fn StatusReader.new(status: Status) -> StatusReader { StatusReader { status } }

pub fn StatusReader.begin_line(edit self, begins_statement: Bool) {
  if begins_statement { @is_set = false }
  @is_read = false
  @is_ignored = false
  @is_doubled = false
}

// `code` has nothing that's quoted or escaped. The && of $((a && b)) ends no command.
pub fn StatusReader.read_plain(edit self, code: [u8], is_in_expansion: Bool) {
  if @status.ignored_after.any(mark => code.contains(mark)) { @is_ignored = true }
  if not is_in_expansion and @status.set_after.any(mark => code.contains(mark)) { @is_set = true }
}

// Looks for a mark at the start of `rest`, which isn't escaped.
pub fn StatusReader.look_at(edit self, rest: [u8]) {
  if @is_ignored or replace(edit @is_doubled, false) { return }
  for mark in @status.marks {
    if rest.starts_with(mark) { @is_read = true }
    if rest[0] == mark[0] and rest.get(1) == mark[0] { @is_doubled = true }
  }
}
