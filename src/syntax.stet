// How a language writes its conditional sections.

import ./pairs { Pair }
import ./spelling { Spelling }
import ./steps { Branching }

// Describes a language's directives. Its templates have slots, such as <guard>, <name> and <value>.
pub data Syntax {
  // The directives. `open` and `else_if` have a <guard>. Leave out a branch that the language
  // lacks. A directive may have several lines.
  open: Text,
  else_if: Text? = none,
  otherwise: Text? = none,
  close: Text?,  // This is none if indentation ends a section, as in Python.

  // The tests. A flag's have a <name>, and a choice's have a <name> and a <value>. Leave out those
  // that no option needs.
  on: Text = "",
  off: Text = "",
  equals: Text = "",
  differs: Text = "",
  pairs: List<Pair> = [],  // Each takes the place of those tests for one flag or value.

  // What may go in a <name> and a <value>. An option that doesn't fit is refused.
  names: Spelling = :anything,
  values: Spelling = :anything,
  reserved: List<Text> = [],  // These words can't be a <name>.

  all_of: Operator,
  any_of: Operator,

  // Inside an operator, this goes around another, a pair's text, or a test whose template has one.
  group: Text = "(<guard>)",

  indent: Text = "",  // This is written once for each guard that a line is inside.
  newline: Text = "\n",

  // Some languages need a statement in every branch. `filler` is one that does nothing, such as
  // Python's pass, and ends a branch that has only blank lines and comments. `comment` begins one
  // that runs to the end of its line.
  filler: Text = "",
  comment: Text? = none,

  // Give these to have a line refused if it would break a directive. `continuation` is what ends a
  // line that goes on in the next. If it's strict, as in the shell, a new statement follows one
  // that's escaped or has a space after it.
  continuation: Text? = none,
  is_continuation_strict: Bool = false,
  keywords: Keywords? = none,

  // The language's strings and block comments. A guard is refused inside one, and a line inside a
  // string gets no indent. The character after an `escape` begins and ends nothing, and nor does a
  // `digit_separator` within a number, as in 5'000.
  spans: List<Span> = [],
  escape: Text? = none,
  digit_separator: Text? = none,

  // For a language like the shell, whose words go on until white space or one of the `separators`.
  // If those are given, a `comment` can't begin inside a word, such as $#.
  separators: Text? = none,
  here_documents: List<HereMark> = [],
  expansions: List<Expansion> = [],

  // A guard is refused in an unfinished statement: after a line whose code ends with one of the
  // `joiners`, such as &&, inside a pair of `brackets`, or after a statement that begins with
  // `decorator`.
  joiners: List<Text> = [],
  brackets: List<(Text, Text)> = [],
  decorator: Text? = none,

  // These words go on with an earlier statement, as Python's except does. If there's no `close`, a
  // guard is refused before one, as it is before an else of the user's.
  clauses: List<Text> = [],

  // A statement is refused if it begins like one of the `assignments`, such as "<variable> =", and
  // not like one of the `comparisons`, such as "<variable> ==". A space stands for any white space,
  // or none. A <variable> is a word of a test that has a declared option's <name> in it, or one of
  // a pair's `variables`. Only if a pair has no such list does every word of its texts count.
  assignments: List<Text> = [],
  comparisons: List<Text> = [],

  // A line is refused if it would read the status of a guard's test, and not of a statement.
  status: Status = Status {},

  // Only the checks need these. `stop` ends a build with a <message>, and may have several lines.
  // `messages` says what may go there. If a build can give a choice several values at once, as by
  // defining a macro for each, the checks test for that too. They always do if a value has a pair.
  stop: Text? = none,
  messages: Spelling = :anything,
  can_have_several_values: Bool = false,
}

internal const message_slot = "<message>"

internal const variable_slot = "<variable>"

// If the writer chooses how the span ends, both marks have a <delimiter>, as in R"<delimiter>( and
// )<delimiter>". `delimiters` says what may go there.
pub data Span { open: Text, close: Text, kind: SpanKind, delimiters: Spelling = :word }

internal const delimiter_slot = "<delimiter>"

// `open` is followed by any spaces and a word, bare or quoted. The lines after that one are a
// string, up to the line that's only the word. With `ignores_tabs`, that may begin with tabs.
pub data HereMark { open: Text, ignores_tabs: Bool = false }

// Code in which no comment or here-document begins, such as $((1<<n)). Each `nested` mark inside it
// needs a `close` of its own.
pub data Expansion { open: Text, nested: Text, close: Text }

// A short string ends with its line at the latest, unless the line break is escaped. The other
// kinds can have several lines.
pub table SpanKind | has_escapes: Bool {
  short_string     | true
  long_string      | true
  raw_string       | false
  comment          | false
}

// The words that begin the language's own directives, each with any punctuation that's before it.
pub data Keywords {
  opening: List<Text>,
  branching: List<Text>,
  closing: List<Text>,

  // With this, an opening statement whose last word is a closing one is whole: if x; then y; fi.
  closes_inline: Bool = false,
}

// How a language like the shell reads the last command's status. A mark counts in code, in a string
// that has escapes, and in a here-document whose word isn't quoted.
pub data Status {
  marks: List<Text> = [],          // Each reads the status, as $? does.
  ignored_after: List<Text> = [],  // No mark counts in the rest of the line after one of these.

  // Each ends a command, as && does, so the statement's later lines read that command's status.
  set_after: List<Text> = [],

  // A line that's just one of these, such as fi, runs no command and leaves the status as it was.
  kept_by: List<Text> = [],
}

// Joins the parts of a guard. `before` and `after` go around them all, as in all(a, b) or (a && b).
// If the syntax's `group` adds nothing, at least one of its two operators needs both.
pub data Operator { between: Text, before: Text = "", after: Text = "" }

pub fn branching_of(syntax: Syntax) -> Branching {
  Branching { has_else_if: syntax.else_if is not none, has_otherwise: syntax.otherwise is not none }
}

internal fn Syntax.ends_by_indentation(self) -> Bool { (@close else "").is_blank() }

// Says whether a line is more than white space and a comment.
internal fn Syntax.is_statement(self, line: Str) -> Bool {
  not line.is_blank() and not (@comment is some(mark) and line.trim_start().starts_with(mark))
}

internal fn Syntax.ends_word(self, byte: u8) -> Bool {
  byte.is_space() or (@separators is some(separators) and separators.has(byte))
}

// If the text begins with an escape and a byte after it, returns the size of the two.
internal fn Syntax.escaped_by(self, text: [u8]) -> Size? {
  mark = try @escape
  if text.size > mark.size and text.starts_with(mark) { mark.size + 1 } else { none }
}
