// Emits one file with conditional sections, from lines that are tagged by configuration.
//
//     var header = variants.Document.new([:choice("OS", ["LINUX", "WINDOWS"]), :flag("DEBUG")])
//     header.add(:equals("OS", "WINDOWS"), "#include <windows.h>")
//     header.add(:equals("OS", "LINUX"), "#include <unistd.h>")
//     text = header.render(variants.c_preprocessor)

pub module

import bitset { BitSet }
import ./src/builds { Build, has_its_number }
import ./src/c_preset
import ./src/checks {
  Check, chain_of, choice_checks, first_message, first_of_both, is_stopped_by, rule_checks,
  same_message, stop_for, stop_lines,
}
import ./src/clashes
import ./src/layout { lay_out }
import ./src/lines {
  Line, are_resolved, begins_unguarded, is_possible, same_lines, split_lines, tagged_lines, tagging,
}
import ./src/meaning {
  Setting, Tagged, are_options, count_of, first_bad_choice, first_unmet, has_one_value,
  is_configuration, is_declared, is_requirement, lines_for, lines_of, meets, meets_all,
}
import ./src/numbering { product }
import ./src/options { Options, has_a_number, is_a_configuration }
import ./src/pairs
import ./src/render
import ./src/requirements { Rule, allowed_by, are_rules_for, rules_for }
import ./src/spelling
import ./src/steps {
  Draft, Step, active_lines, activity, are_all_needed, begins_with_lines, is_joined, open_count,
}
import ./src/syntax { branching_of }
import ./src/syntax_error

pub type Option = options.Option
pub type Condition = options.Condition
pub type Requirement = requirements.Requirement
pub type OptionError = options.OptionError
pub type Syntax = syntax.Syntax
pub type Operator = syntax.Operator
pub type Pair = pairs.Pair
pub type Subject = pairs.Subject
pub type Spelling = spelling.Spelling
pub type Keywords = syntax.Keywords
pub type Span = syntax.Span
pub type SpanKind = syntax.SpanKind
pub type HereMark = syntax.HereMark
pub type Expansion = syntax.Expansion
pub type Status = syntax.Status
pub type SyntaxError = syntax_error.SyntaxError
pub type Overrun = syntax_error.Overrun
pub type Clash = clashes.Clash

// Tests a flag DEBUG by defined(DEBUG), and the value LINUX of a choice OS by defined(OS_LINUX).
pub const c_preprocessor: Syntax = c_preset.c_preprocessor

// Tools disagree on whether a CR with no LF ends a line, so they'd read different files.
pub data LoneCarriageReturn {}

LoneCarriageReturn is Shown {
  fn text(self) -> Text { "the text has a carriage return with no line feed after it" }
}

// `after_guarded_line` holds the first line that only some allowed configurations get.
pub type ChecksError = asked_twice | after_guarded_line(Text)

ChecksError is Shown {
  fn text(self) -> Text {
    match self {
      :asked_twice => "the checks have been asked for already"
      :after_guarded_line(line) =>
        "the checks come too late, as only some configurations get the line {line}"
    }
  }
}

// A file's options and its tagged lines.
pub type Document {
  options: Options,
  rules: List<Rule>,
  allowed: BitSet,
  lines: List<Line> = [],
  checks_at: Size? = none,  // This counts the lines that are written before the checks.

  // What the user passed to `new` and `add`, which only the claims need. The condition `allowed`
  // counts as the last requirement.
  required: ProofOnly<List<Requirement>>,
  added: ProofOnly<List<Tagged>> = proof_only([]),
}
  claim every c: Int {
    @allowed.has(c)
      == (0 <= c < @options.space.size and meets_all(@options.configuration(c), @required))
  }

  claim not @allowed.is_empty()
  claim are_rules_for(@options, @rules, @required)
  claim are_resolved(@options, @lines, @added)
  claim if @checks_at is some(at) { begins_unguarded(@options.space, @allowed, @lines, at) }

const not_allowed = "this configuration is not allowed"

// The lines only have to be right in the configurations that meet `allowed` and every requirement,
// and their guards leave out whatever follows from those. Time and memory grow with the number of
// combinations of the options' values, allowed or not, so there may be at most `max_configurations`
// of those.
pub fn Document.new(
  declared: [Option],
  allowed: Condition = :always,
  max_configurations: Size = 65_536,
  requirements: [Requirement] = [],
) -> Document fails OptionError {
  claim succeeds
    == (are_options(declared)
      and product(declared.map(count_of)) <= max_configurations
      and is_declared(allowed, declared)
      and (every each in requirements { is_requirement(each, declared) })
      and any settings: List<Setting> {
        is_configuration(settings, declared)
          and meets(settings, allowed)
          and meets_all(settings, requirements)
      })

  claim if succeeds {
    result.options.declared == declared
      and result.required
        == requirements + [Requirement { condition: allowed, message: not_allowed }]
      and result.added.is_empty()
      and result.checks_at is none
  }

  known = Options.new(declared, max_configurations)
  required = requirements + [Requirement { condition: allowed, message: not_allowed }]
  rules = rules_for(known, required)
  configurations = allowed_by(known.space, rules)
  prove every c in 0..known.space.size { is_configuration(known.configuration(c), declared) } by {
    is_a_configuration(known, c)
  }

  prove every settings: List<Setting> {
    if is_configuration(settings, declared) and meets_all(settings, required) {
      not configurations.is_empty()
    }
  } by {
    has_a_number(known, settings)
  }

  if configurations.is_empty() { fail :nothing_allowed }
  spec example = known.configuration(configurations.first_from(0) else 0)
  prove meets_all(example, required)
  Document { options: known, rules, allowed: configurations, required: proof_only(required) }
}

// Adds a line for the configurations that meet the condition. A text with line breaks adds each of
// its lines, and an empty text adds an empty line.
pub fn Document.add(edit self, condition: Condition, text: Str)
    fails OptionError | LoneCarriageReturn {
  claim succeeds
    == (is_declared(condition, @options.declared)
      and every line in lines_of(text) { not line.has('\r') })
  claim if succeeds {
    @added == old @added + lines_of(text).map(line => Tagged { condition, text: line })
  }

  claim identical(@options, old @options)
    and @required == old @required
    and @checks_at == old @checks_at
  claim if fails { identical(self, old self) }

  formula = @options.resolve(condition)
  texts = split_lines(text)
  if texts.any(line => line.has('\r')) { fail LoneCarriageReturn {} }
  @added = proof_only(@added + lines_of(text).map(line => Tagged { condition, text: line }))
  @lines.append(texts.map(line => Line { condition: formula, text: line }))
}

// Puts the checks here. They stop a build whose options aren't an allowed configuration, so they
// have to come before every line that needs a guard.
pub fn Document.add_checks(edit self) fails ChecksError {
  spec space = (old @options).space

  claim succeeds
    == (old @checks_at is none
      and every line in @lines { not space.divides(line.condition, @allowed) })
  claim if succeeds {
    @checks_at == @lines.count(line => is_possible(space, @allowed, line))
  }

  claim identical(self, Document { ..old self, checks_at: @checks_at })
  claim if fails { identical(self, old self) }

  if @checks_at is not none { fail :asked_twice }

  var written: Size = 0
  for at, line in @lines {
    invariant written == @lines[..at].count(earlier => is_possible(space, @allowed, earlier))
    invariant every c: Int {
      if @allowed.has(c) {
        tagging(space, @allowed, @lines[..at], c) == List.filled(written, true)
      }
    }

    wanted = @options.space.select(line.condition, copy @allowed)
    if wanted.is_empty() { continue }
    if not wanted.has_all(@allowed) { fail :after_guarded_line(line.text) }
    written += 1
  }

  @checks_at = written
}

// Returns the file, in which every line ends with the syntax's newline.
pub fn Document.render(self, language: Syntax) -> Text fails SyntaxError | Clash {
  // These only tie the file to the claims of `draft`. Writing the text is tested, and not proved.
  claim succeeds
    == (@draft(language) succeeds
      and render.render(@draft(language), @options.declared, language) succeeds)
  claim if succeeds {
    result == render.render(@draft(language), @options.declared, language)
  }

  render.render(@draft(language), @options.declared, language)
}

fn Document.draft(self, language: Syntax) -> Draft fails SyntaxError {
  // The checks stand outside all other guards, and change nothing around them.
  claim match @checks_at {
    none => succeeds and result.steps == @plain_steps(language) and result.checks_end == 0
    some(at) => succeeds == (@check_steps(language) succeeds)
      and if succeeds {
        begins_with_lines(@plain_steps(language), at)
          and result.checks_end == at + @check_steps(language).size
          and result.steps
            == @plain_steps(language)[..at] + @check_steps(language) + @plain_steps(language)[at..]
      }
  }

  claim if succeeds {
    open_count(result.steps) == 0
      and every step in result.steps { branching_of(language).allows(step) }
  }

  plain = @plain_steps(language)
  at = @checks_at else return Draft { steps: plain }
  chain = @check_steps(language)
  Draft { steps: plain[..at] + chain + plain[at..], checks_end: at + chain.size }
}

fn Document.check_steps(self, language: Syntax) -> List<Step> fails SyntaxError {
  claim if succeeds {
    open_count(result) == 0 and every step in result { branching_of(language).allows(step) }
  }

  claim every build: Build {
    if succeeds { build.states(@options.space, result).is_empty() }
  }

  // A build gets the stop of the first check whose guard holds, or nothing if there's none.
  claim every build: Build {
    if succeeds and language.stop is some(template) {
      got = build.gets(@options.space, result)
      match first_message(build, @needed_checks(language)) {
        none => got.is_empty()
        some(message) => is_stopped_by(got, stop_lines(template, message), branching_of(language))
      }
    }
  }

  claim if succeeds {
    language.stop is some(template) and template.contains("<message>")
  }

  needed = @needed_checks(language)
  stop = stop_for(language, needed.map(check => check.message) + @rules.map(rule => rule.message))
  chain_of(needed, stop, branching_of(language))
}

fn Document.needed_checks(self, language: Syntax) -> List<Check> {
  // The first guard that holds has the first message that applies.
  claim every build: Build {
    if build.can_be(@options.declared, language) {
      first_message(build, result)
        == (first_bad_choice(build.settings, @options.declared)
          else first_unmet(build.settings, @required))
    }
  }

  // No allowed build is stopped, and no other gets through.
  claim every build: Build {
    if build.can_be(@options.declared, language) {
      (first_message(build, result) is none)
        == (meets_all(build.settings, @required)
          and every option in @options.declared { has_one_value(build.settings, option) })
    }
  }

  of_choices = choice_checks(@options.declared, language)
  of_rules = rule_checks(@options.space, @rules)
  prove every build: Build {
    if build.declared == @options.declared
        and first_bad_choice(build.settings, build.declared) is none {
      first_message(build, of_rules) == first_unmet(build.settings, @required)
    }
  } by {
    has_its_number(build, @options)
    same_message(build, @options, @rules, @required)
  }

  prove every build: Build {
    first_message(build, of_choices + of_rules)
      == (first_message(build, of_choices) else first_message(build, of_rules))
  } by {
    first_of_both(build, of_choices, of_rules)
  }

  of_choices + of_rules
}

// The steps without any checks.
fn Document.plain_steps(self, language: Syntax) -> List<Step> {
  spec space = @options.space

  // Each allowed configuration gets exactly the lines that were added for it, in their order.
  claim every settings: List<Setting> {
    if is_configuration(settings, @options.declared) and meets_all(settings, @required) {
      any c in 0..space.size {
        @options.configuration(c) == settings
          and active_lines(space, result, c) == lines_for(settings, @added)
      }
    }
  }

  // Each possible line is written once, and no other is.
  claim every c: Int {
    if @allowed.has(c) {
      activity(space, result, c) == tagging(space, @allowed, @lines, c)
    }
  }

  claim open_count(result) == 0 and are_all_needed(space, @allowed, result)
  claim is_joined(space, @allowed, branching_of(language), result)
  claim every step in result { branching_of(language).allows(step) }

  prove every c in 0..space.size {
    tagged_lines(space, @lines, c) == lines_for(@options.configuration(c), @added)
  } by {
    same_lines(@options, @lines, @added, c)
  }

  prove every settings: List<Setting> {
    if is_configuration(settings, @options.declared) {
      any c in 0..space.size { @options.configuration(c) == settings }
    }
  } by {
    has_a_number(@options, settings)
  }

  lay_out(@options.space, @allowed, @lines, branching_of(language))
}
