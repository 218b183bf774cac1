// Decides whether a line of the user's gets the indent of the guards around it.

import ./scanner { ScannedLine }
import ./syntax { Syntax }

pub fn takes_indent(text: Str, previous: ScannedLine, syntax: Syntax) -> Bool {
  match previous.next_place {
    :new_line | :in_comment => true
    :in_string => false
    :continued_line => takes_indent_when_continued(text, previous, syntax)
  }
}

// An indent could split a word that's continued, so such a line gets one in only two cases.
fn takes_indent_when_continued(text: Str, previous: ScannedLine, syntax: Syntax) -> Bool {
  // With no indent, a line that was wrongly taken for a continued one would leave its guard.
  if syntax.ends_by_indentation() { return true }

  // The line `[ $# = 0 ] && \` is continued if the syntax has `separators`. If it has none, the #
  // begins a comment, and the next line is indented as a new one. Both syntaxes give the same file,
  // wherever that indent does no harm.
  previous.has_false_comment and not splits_word_or_operator(text, previous, syntax)
}

// Says whether an indent before the text would come between two bytes that belong together.
fn splits_word_or_operator(text: Str, previous: ScannedLine, syntax: Syntax) -> Bool {
  before = previous.bare.last() else return false
  after = text.get(0) else return false
  previous.continuation is :strict
    and not before.is_space()
    and not after.is_space()
    and syntax.ends_word(before) == syntax.ends_word(after)
}
