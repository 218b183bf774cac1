// How a language writes its conditional sections.

import ./formula { Test }
import ./grouping { can_group }
import ./guards { spell_test }
import ./meaning { are_pairs, name_of }
import ./options { Option, flag_on }
import ./pairs { Pair, Subject, by_subject }
import ./scanner { check_pair_texts }
import ./spelling { Spelling }
import ./status { Status }
import ./steps { Branching }
import ./syntax_error { SyntaxError }

// Describes a language's directives. Its templates have slots, such as <guard>, <name> and <value>.
pub data Syntax {
  // The directives. `open` and `else_if` have a <guard>. Leave out a branch that the language
  // lacks. A directive may have several lines.
  open: Text,
  else_if: Text? = none,
  otherwise: Text? = none,
  close: Text?,  // This is none if indentation ends a section, as in Python.

  // The tests. A flag's have a <name>, and a choice's have a <name> and a <value>. Leave out those
  // that no option needs.
  on: Text = "",
  off: Text = "",
  equals: Text = "",
  differs: Text = "",
  pairs: List<Pair> = [],  // Each takes the place of those tests for one flag or value.

  // What may go in a <name> and a <value>. An option that doesn't fit is refused.
  names: Spelling = :anything,
  values: Spelling = :anything,
  reserved: List<Text> = [],  // These words can't be a <name>.

  all_of: Operator,
  any_of: Operator,

  // Inside an operator, this goes around another, a pair's text, or a test whose template has one.
  group: Text = "(<guard>)",

  indent: Text = "",  // This is written once for each guard that a line is inside.
  newline: Text = "\n",

  // Some languages need a statement in every branch. `filler` is one that does nothing, such as
  // Python's pass, and ends a branch that has only blank lines and comments. `comment` begins one
  // that runs to the end of its line.
  filler: Text = "",
  comment: Text? = none,

  // Give these to have a line refused if it would break a directive. `continuation` is what ends a
  // line that goes on in the next. If it's strict, as in the shell, a new statement follows one
  // that's escaped or has a space after it.
  continuation: Text? = none,
  is_continuation_strict: Bool = false,
  keywords: Keywords? = none,

  // The language's strings and block comments. A guard is refused inside one, and a line inside a
  // string gets no indent. The character after an `escape` begins and ends nothing, and nor does a
  // `digit_separator` within a number, as in 5'000.
  spans: List<Span> = [],
  escape: Text? = none,
  digit_separator: Text? = none,

  // For a language like the shell, whose words go on until white space or one of the `separators`.
  // If those are given, a `comment` can't begin inside a word, such as $#.
  separators: Text? = none,
  here_documents: List<HereMark> = [],
  expansions: List<Expansion> = [],

  // A guard is refused in an unfinished statement: after a line whose code ends with one of the
  // `joiners`, such as &&, inside a pair of `brackets`, or after a statement that begins with
  // `decorator`.
  joiners: List<Text> = [],
  brackets: List<(Text, Text)> = [],
  decorator: Text? = none,

  // These words go on with an earlier statement, as Python's except does. If there's no `close`, a
  // guard is refused before one, as it is before an else of the user's.
  clauses: List<Text> = [],

  // A statement is refused if it begins like one of the `assignments`, such as "<variable> =", and
  // not like one of the `comparisons`, such as "<variable> ==". A space stands for any white space,
  // or none. A <variable> is a word of a test that has a declared option's <name> in it, or one of
  // a pair's `variables`. Only if a pair has no such list does every word of its texts count.
  assignments: List<Text> = [],
  comparisons: List<Text> = [],

  // A line is refused if it would read the status of a guard's test, and not of a statement.
  status: Status = Status {},

  // Only the checks need these. `stop` ends a build with a <message>, and may have several lines.
  // `messages` says what may go there. If a build can give a choice several values at once, as by
  // defining a macro for each, the checks test for that too. They always do if a value has a pair.
  stop: Text? = none,
  messages: Spelling = :anything,
  can_have_several_values: Bool = false,
}

internal const message_slot = "<message>"

internal const variable_slot = "<variable>"

// If the writer chooses how the span ends, both marks have a <delimiter>, as in R"<delimiter>( and
// )<delimiter>". `delimiters` says what may go there.
pub data Span { open: Text, close: Text, kind: SpanKind, delimiters: Spelling = :word }

internal const delimiter_slot = "<delimiter>"

// `open` is followed by any spaces and a word, bare or quoted. The lines after that one are a
// string, up to the line that's only the word. With `ignores_tabs`, that may begin with tabs.
pub data HereMark { open: Text, ignores_tabs: Bool = false }

// Code in which no comment or here-document begins, such as $((1<<n)). Each `nested` mark inside it
// needs a `close` of its own.
pub data Expansion { open: Text, nested: Text, close: Text }

// A short string ends with its line at the latest, unless the line break is escaped. The other
// kinds can have several lines.
pub table SpanKind | has_escapes: Bool {
  short_string     | true
  long_string      | true
  raw_string       | false
  comment          | false
}

// The words that begin the language's own directives, each with any punctuation that's before it.
pub data Keywords {
  opening: List<Text>,
  branching: List<Text>,
  closing: List<Text>,

  // With this, an opening statement whose last word is a closing one is whole: if x; then y; fi.
  closes_inline: Bool = false,
}

// Joins the parts of a guard. `before` and `after` go around them all, as in all(a, b) or (a && b).
// If the syntax's `group` adds nothing, at least one of its two operators needs both.
pub data Operator { between: Text, before: Text = "", after: Text = "" }

pub fn branching_of(syntax: Syntax) -> Branching {
  Branching { has_else_if: syntax.else_if is not none, has_otherwise: syntax.otherwise is not none }
}

internal fn Syntax.ends_by_indentation(self) -> Bool { (@close else "").is_blank() }

// Says whether a line is more than white space and a comment.
internal fn Syntax.is_statement(self, line: Str) -> Bool {
  not line.is_blank() and not (@comment is some(mark) and line.trim_start().starts_with(mark))
}

internal fn Syntax.ends_word(self, byte: u8) -> Bool {
  byte.is_space() or (@separators is some(separators) and separators.has(byte))
}

// If the text begins with an escape and a byte after it, returns the size of the two.
internal fn Syntax.escaped_by(self, text: [u8]) -> Size? {
  mark = try @escape
  if text.size > mark.size and text.starts_with(mark) { mark.size + 1 } else { none }
}

// A syntax in which no file with these options could be misread.
pub type CheckedSyntax {
  pub readonly syntax: read Syntax,
  pub readonly options: [Option],
  pairs_by_subject: Map<Subject, Pair>,  // This is an index of `syntax.pairs`.
}

// If the syntax has several faults, the order of these checks decides which one the user sees.
pub fn CheckedSyntax.new(syntax: Syntax, options: [Option]) -> CheckedSyntax fails SyntaxError {
  claim if succeeds { result.syntax == syntax and result.options == options }
  claim if succeeds {
    every option in options { can_spell(syntax, option) }
  }

  claim if succeeds {
    every a: Test, b: Test {
      if is_test_of(a, options) and is_test_of(b, options) and a != b {
        spell_test(a, result) != spell_test(b, result)
      }
    }
  }

  claim if succeeds { are_pairs(syntax.pairs, options) }

  // Every test of a flag or a value that has a pair is the right one of that pair's texts.
  claim if succeeds {
    every pair in syntax.pairs, test: Test {
      if text_for(pair, test, options) is some(text) { spell_test(test, result) == text }
    }
  }

  // Any other test is what it would be with no pairs.
  claim if succeeds {
    every test: Test {
      if is_test_of(test, options)
          and every pair in syntax.pairs { text_for(pair, test, options) is none } {
        spell_test(test, result)
          == spell_test(test, CheckedSyntax { syntax, options, pairs_by_subject: Map() })
      }
    }
  }

  // A reader can tell which directive a line is.
  claim if succeeds {
    are_distinct([some(syntax.open), syntax.else_if, syntax.otherwise, syntax.close])
  }

  check_fields(syntax)
  for option in options { check_spelling(option, syntax) }
  checked = CheckedSyntax { syntax, options, pairs_by_subject: by_subject(syntax.pairs, options) }
  checked.check_distinct_tests()
  check_pair_texts(syntax)
  checked
}

pub fn CheckedSyntax.pair_for(self, subject: Subject) -> read Pair? {
  from self

  @pairs_by_subject.get(subject)
}

// Checks what depends on neither the options nor the pairs.
fn check_fields(syntax: Syntax) fails SyntaxError {
  claim if succeeds {
    are_distinct([some(syntax.open), syntax.else_if, syntax.otherwise, syntax.close])
  }

  check_guard_slot(syntax.open)
  check_guard_slot(syntax.group)
  if syntax.else_if is some(template) { check_guard_slot(template) }
  if syntax.otherwise is some(template) and template.is_blank() { fail :blank_otherwise }
  if syntax.ends_by_indentation() and syntax.indent.is_empty() { fail :no_end_of_section }
  if syntax.newline.is_empty() { fail :no_end_of_line }
  if has_empty_mark(syntax) { fail :empty_mark }
  check_variable_slots(syntax.assignments + syntax.comparisons)
  check_distinct([some(syntax.open), syntax.else_if, syntax.otherwise, syntax.close])
  if syntax.all_of == syntax.any_of { fail :same_operators }
  if not can_group(syntax) { fail :no_grouping }
}

fn CheckedSyntax.check_distinct_tests(self) fails SyntaxError {
  claim if succeeds {
    every a: Test, b: Test {
      if is_test_of(a, @options) and is_test_of(b, @options) and a != b {
        spell_test(a, self) != spell_test(b, self)
      }
    }
  }

  tests = all_tests(@options)
  var seen = Map<Text, Test>()
  for at, test in tests {
    invariant every done in tests[..at] { seen.get(spell_test(done, self)) == done }

    written = spell_test(test, self)
    if written.is_blank() { fail :no_test_for(@options[test.option].label()) }
    if seen.has(written) { fail :ambiguous_test(written) }
    seen[written] = test
  }
}

// An empty mark would be found everywhere.
fn has_empty_mark(syntax: Syntax) -> Bool {
  syntax.comment == ""
    or syntax.continuation == ""
    or syntax.escape == ""
    or syntax.digit_separator == ""
    or syntax.spans.any(
      span => span.open.split_text(delimiter_slot).has("") or span.close.is_empty()
    )
    or syntax.here_documents.any(mark => mark.open.is_empty())
    or syntax.expansions.any(
      it => it.open.is_empty() or it.nested.is_empty() or it.close.is_empty()
    )
    or syntax.joiners.has("")
    or syntax.brackets.any(((open, close)) => open.is_empty() or close.is_empty())
    or syntax.decorator == ""
    or syntax.clauses.any(word => word.is_blank())
    or (
      syntax.status.marks
        + syntax.status.ignored_after
        + syntax.status.set_after
        + syntax.status.kept_by
    ).has("")
}

// A flag's tests for being off are left out, since they mean the same as its tests for being on.
spec fn is_test_of(test: Test, options: [Option]) -> Bool {
  option = options.get(test.option) else return false
  match option {
    :flag(_) => test.value == flag_on
    :choice(_, values) => test.value < values.size
  }
}

// Which of the pair's texts says what the test does, if either.
spec fn text_for(pair: Pair, test: Test, options: [Option]) -> Text? {
  match try options.get(test.option) {
    :flag(name) => {
      if pair.subject != :flag(name) { return none }
      if test.value != flag_on {
        return if test.is_equal { pair.opposite } else { pair.test }
      }
    }
    :choice(name, values) => if pair.subject != :value(name, try values.get(test.value)) {
      return none
    }
  }

  if test.is_equal { pair.test } else { pair.opposite }
}

fn all_tests(options: [Option]) -> List<Test> {
  claim every test: Test { result.has(test) == is_test_of(test, options) }

  var tests = List<Test>()
  for option, each in options {
    for value in 0..each.value_count() {
      invariant every test: Test {
        tests.has(test)
          == (is_test_of(test, options)
            and (test.option < option or (test.option == option and test.value < value)))
      }

      if each is :flag(_) and value != flag_on { continue }
      tests.push(Test { option, value })
      tests.push(Test { option, value, is_equal: false })
    }
  }

  tests
}

spec fn can_spell(syntax: Syntax, option: Option) -> Bool {
  syntax.names.allows(name_of(option))
    and not syntax.reserved.has(name_of(option))
    and if option is :choice(_, values) {
      every value in values { syntax.values.allows(value) }
    }
}

fn check_spelling(option: Option, syntax: Syntax) fails SyntaxError {
  claim succeeds == can_spell(syntax, option)

  name = option.label()
  if not syntax.names.allows(name) or syntax.reserved.has(name) { fail :unwritable_name(name) }
  :choice(_, values) = option else return
  for value in values {
    if not syntax.values.allows(value) { fail :unwritable_value(name, value) }
  }
}

spec fn are_distinct(directives: [Text?]) -> Bool {
  every i in 0..directives.size, j in 0..i {
    if directives[i] is some(a) and directives[j] is some(b) { a.trim() != b.trim() }
  }
}

fn check_distinct(directives: [Text?]) {
  claim succeeds == are_distinct(directives)

  for at, directive in directives {
    template = directive else continue
    if directives[..at].any(earlier => earlier is some(other) and other.trim() == template.trim()) {
      fail SyntaxError.same_directives(template)
    }
  }
}

fn check_guard_slot(template: Str) {
  if not template.contains("<guard>") { fail SyntaxError.no_guard_slot(template) }
}

fn check_variable_slots(forms: [Text]) {
  for form in forms {
    if not form.contains(variable_slot) { fail SyntaxError.no_variable_slot(form) }
  }
}

// Returns the template of the stop, if it can give each of these messages.
pub fn stop_for(syntax: Syntax, messages: [Text]) -> Text fails SyntaxError {
  claim succeeds
    == (syntax.stop is some(stop)
      and stop.contains("<message>")
      and every message in messages { syntax.messages.allows(message) })
  claim if succeeds { result == syntax.stop }

  template = syntax.stop else fail :no_stop
  if not template.contains(message_slot) { fail :no_message_slot(template) }
  for message in messages {
    if not syntax.messages.allows(message) { fail :unwritable_message(message) }
  }

  template
}

// A pair needn't read what the tests of the choice's other values do, so both could be true.
internal fn Syntax.can_give_several_values(self, choice: Str) -> Bool {
  @can_have_several_values or @pairs.any(pair => pair.subject is :value(name, _) and name == choice)
}
