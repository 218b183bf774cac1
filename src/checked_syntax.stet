// Checks a syntax and its pairs against a document's options.

import ./formula { Test }
import ./grouping { can_group }
import ./guards { spell_test }
import ./meaning { are_pairs, name_of }
import ./options { Option, flag_on }
import ./pairs { Pair, Subject, all_subjects }
import ./scanner { Scanner }
import ./spelling { is_blank_or_multiline }
import ./syntax { Syntax, delimiter_slot, variable_slot }
import ./syntax_error { Overrun, SyntaxError }

// A syntax in which no file with these options could be misread.
pub type CheckedSyntax {
  pub readonly syntax: read Syntax,
  pub readonly options: [Option],
  pairs_by_subject: Map<Subject, Pair>,  // This is an index of `syntax.pairs`.
}

// If the syntax has several faults, the order of these checks decides which one the user sees.
pub fn CheckedSyntax.new(syntax: Syntax, options: [Option]) -> CheckedSyntax fails SyntaxError {
  claim if succeeds { result.syntax == syntax and result.options == options }
  claim if succeeds {
    every option in options { can_spell(syntax, option) }
  }

  claim if succeeds {
    every a: Test, b: Test {
      if is_test_of(a, options) and is_test_of(b, options) and a != b {
        spell_test(a, result) != spell_test(b, result)
      }
    }
  }

  claim if succeeds { are_pairs(syntax.pairs, options) }

  // Every test of a flag or a value that has a pair is the right one of that pair's texts.
  claim if succeeds {
    every pair in syntax.pairs, test: Test {
      if text_for(pair, test, options) is some(text) { spell_test(test, result) == text }
    }
  }

  // Any other test is what it would be with no pairs.
  claim if succeeds {
    every test: Test {
      if is_test_of(test, options)
          and every pair in syntax.pairs { text_for(pair, test, options) is none } {
        spell_test(test, result)
          == spell_test(test, CheckedSyntax { syntax, options, pairs_by_subject: Map() })
      }
    }
  }

  // A reader can tell which directive a line is.
  claim if succeeds {
    are_distinct([some(syntax.open), syntax.else_if, syntax.otherwise, syntax.close])
  }

  check_fields(syntax)
  for option in options { check_spelling(option, syntax) }
  checked = CheckedSyntax { syntax, options, pairs_by_subject: index_pairs(syntax.pairs, options) }
  checked.check_distinct_tests()
  check_pair_endings(syntax)
  checked
}

pub fn CheckedSyntax.pair_for(self, subject: Subject) -> read Pair? {
  from self

  @pairs_by_subject.get(subject)
}

// Checks what depends on neither the options nor the pairs.
fn check_fields(syntax: Syntax) fails SyntaxError {
  claim if succeeds {
    are_distinct([some(syntax.open), syntax.else_if, syntax.otherwise, syntax.close])
  }

  check_guard_slot(syntax.open)
  check_guard_slot(syntax.group)
  if syntax.else_if is some(template) { check_guard_slot(template) }
  if syntax.otherwise is some(template) and template.is_blank() { fail :blank_otherwise }
  if syntax.ends_by_indentation() and syntax.indent.is_empty() { fail :no_end_of_section }
  if syntax.newline.is_empty() { fail :no_end_of_line }
  if has_empty_mark(syntax) { fail :empty_mark }
  check_variable_slots(syntax.assignments + syntax.comparisons)
  check_distinct([some(syntax.open), syntax.else_if, syntax.otherwise, syntax.close])
  if syntax.all_of == syntax.any_of { fail :same_operators }
  if not can_group(syntax) { fail :no_grouping }
}

// An empty mark would be found everywhere.
fn has_empty_mark(syntax: Syntax) -> Bool {
  syntax.comment == ""
    or syntax.continuation == ""
    or syntax.escape == ""
    or syntax.digit_separator == ""
    or syntax.spans.any(
      span => span.open.split_text(delimiter_slot).has("") or span.close.is_empty()
    )
    or syntax.here_documents.any(mark => mark.open.is_empty())
    or syntax.expansions.any(
      it => it.open.is_empty() or it.nested.is_empty() or it.close.is_empty()
    )
    or syntax.joiners.has("")
    or syntax.brackets.any(((open, close)) => open.is_empty() or close.is_empty())
    or syntax.decorator == ""
    or syntax.clauses.any(word => word.is_blank())
    or (
      syntax.status.marks
        + syntax.status.ignored_after
        + syntax.status.set_after
        + syntax.status.kept_by
    ).has("")
}

spec fn are_distinct(directives: [Text?]) -> Bool {
  every i in 0..directives.size, j in 0..i {
    if directives[i] is some(a) and directives[j] is some(b) { a.trim() != b.trim() }
  }
}

fn check_distinct(directives: [Text?]) {
  claim succeeds == are_distinct(directives)

  for at, directive in directives {
    template = directive else continue
    if directives[..at].any(earlier => earlier is some(other) and other.trim() == template.trim()) {
      fail SyntaxError.same_directives(template)
    }
  }
}

fn check_guard_slot(template: Str) {
  if not template.contains("<guard>") { fail SyntaxError.no_guard_slot(template) }
}

fn check_variable_slots(forms: [Text]) {
  for form in forms {
    if not form.contains(variable_slot) { fail SyntaxError.no_variable_slot(form) }
  }
}

spec fn can_spell(syntax: Syntax, option: Option) -> Bool {
  syntax.names.allows(name_of(option))
    and not syntax.reserved.has(name_of(option))
    and if option is :choice(_, values) {
      every value in values { syntax.values.allows(value) }
    }
}

fn check_spelling(option: Option, syntax: Syntax) fails SyntaxError {
  claim succeeds == can_spell(syntax, option)

  name = option.label()
  if not syntax.names.allows(name) or syntax.reserved.has(name) { fail :unwritable_name(name) }
  :choice(_, values) = option else return
  for value in values {
    if not syntax.values.allows(value) { fail :unwritable_value(name, value) }
  }
}

fn index_pairs(pairs: [Pair], options: [Option]) -> Map<Subject, Pair> fails SyntaxError {
  claim succeeds == are_pairs(pairs, options)
  claim if succeeds {
    every pair in pairs { result.get(pair.subject) == pair }
  }

  claim every subject: Subject {
    if succeeds {
      result.has(subject) == any pair in pairs { pair.subject == subject }
    }
  }

  var found = Map<Subject, Pair>()
  if pairs.is_empty() { return found }

  declared = Set.of(all_subjects(options))
  for pair in pairs {
    if not declared.has(pair.subject) { fail :undeclared_pair(pair.subject) }
    if found.has(pair.subject) { fail :repeated_pair(pair.subject) }
    if is_blank_or_multiline(pair.test) or is_blank_or_multiline(pair.opposite) {
      fail :bad_pair(pair.subject)
    }

    found[pair.subject] = pair
  }

  found
}

// A pair's text is only a part of a directive, so it mustn't take in the rest, or the lines below.
fn check_pair_endings(syntax: Syntax) fails SyntaxError {
  fresh = Scanner.new(syntax)
  for pair in syntax.pairs {
    for text in [pair.test[..], pair.opposite[..]] {
      overrun = overrun_of(text, copy fresh, syntax) else continue
      fail :overrunning_pair(pair.subject, overrun)
    }
  }
}

fn overrun_of(text: Str, take scanner: Scanner, syntax: Syntax) -> Overrun? {
  line = scanner.read(text)
  match line.next_place {
    :in_string => :open_string
    :in_comment => :open_comment
    :new_line | :continued_line => if line.goes_on(syntax) { :continuation } else { line.cut_off }
  }
}

fn CheckedSyntax.check_distinct_tests(self) fails SyntaxError {
  claim if succeeds {
    every a: Test, b: Test {
      if is_test_of(a, @options) and is_test_of(b, @options) and a != b {
        spell_test(a, self) != spell_test(b, self)
      }
    }
  }

  tests = all_tests(@options)
  var seen = Map<Text, Test>()
  for at, test in tests {
    invariant every done in tests[..at] { seen.get(spell_test(done, self)) == done }

    written = spell_test(test, self)
    if written.is_blank() { fail :no_test_for(@options[test.option].label()) }
    if seen.has(written) { fail :ambiguous_test(written) }
    seen[written] = test
  }
}

// A flag's tests for being off are left out, since they mean the same as its tests for being on.
spec fn is_test_of(test: Test, options: [Option]) -> Bool {
  option = options.get(test.option) else return false
  match option {
    :flag(_) => test.value == flag_on
    :choice(_, values) => test.value < values.size
  }
}

// Which of the pair's texts says what the test does, if either.
spec fn text_for(pair: Pair, test: Test, options: [Option]) -> Text? {
  match try options.get(test.option) {
    :flag(name) => {
      if pair.subject != :flag(name) { return none }
      if test.value != flag_on {
        return if test.is_equal { pair.opposite } else { pair.test }
      }
    }
    :choice(name, values) => if pair.subject != :value(name, try values.get(test.value)) {
      return none
    }
  }

  if test.is_equal { pair.test } else { pair.opposite }
}

fn all_tests(options: [Option]) -> List<Test> {
  claim every test: Test { result.has(test) == is_test_of(test, options) }

  var tests = List<Test>()
  for option, each in options {
    for value in 0..each.value_count() {
      invariant every test: Test {
        tests.has(test)
          == (is_test_of(test, options)
            and (test.option < option or (test.option == option and test.value < value)))
      }

      if each is :flag(_) and value != flag_on { continue }
      tests.push(Test { option, value })
      tests.push(Test { option, value, is_equal: false })
    }
  }

  tests
}
