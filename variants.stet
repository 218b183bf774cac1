// Emits one file with conditional sections, from lines that are tagged by configuration.
//
//     var header = variants.Document.new([:choice("OS", ["LINUX", "WINDOWS"]), :flag("DEBUG")])
//     header.add(:equals("OS", "WINDOWS"), "#include <windows.h>")
//     header.add(:equals("OS", "LINUX"), "#include <unistd.h>")
//     text = header.render(variants.c_preprocessor)

pub module

import bitset { BitSet }
import ./src/clashes
import ./src/layout { lay_out }
import ./src/lines { Line, split_lines }
import ./src/options { Options }
import ./src/render
import ./src/spelling
import ./src/syntax

pub type Option = options.Option
pub type Condition = options.Condition
pub type OptionError = options.OptionError
pub type Syntax = syntax.Syntax
pub type Operator = syntax.Operator
pub type Spelling = spelling.Spelling
pub type Keywords = syntax.Keywords
pub type SyntaxError = syntax.SyntaxError
pub type Clash = clashes.Clash

// Tests a flag DEBUG by defined(DEBUG), and the value LINUX of a choice OS by defined(OS_LINUX).
pub const c_preprocessor: Syntax = syntax.c_preprocessor

// Tools disagree on whether a CR with no LF ends a line, so they'd read different files.
pub data LoneCarriageReturn {}

LoneCarriageReturn is Shown {
  fn text(self) -> Text { "the text has a carriage return with no line feed after it" }
}

// A file's options and its tagged lines.
pub type Document { options: Options, allowed: BitSet, lines: List<Line> = [] }

// The file only has to be right in the configurations that meet `allowed`, and the guards leave out
// whatever follows from it. Time and memory grow with the number of combinations of the options'
// values, allowed or not, so there may be at most `max_configurations` of those.
pub fn Document.new(
  declared: [Option],
  allowed: Condition = :always,
  max_configurations: Size = 65_536,
) -> Document fails OptionError {
  known = Options.new(declared, max_configurations)
  configurations = known.space.select(known.resolve(allowed), known.space.everything())
  if configurations.is_empty() { fail :nothing_allowed }
  Document { options: known, allowed: configurations }
}

// Adds a line for the configurations that meet the condition. A text with line breaks adds each of
// its lines, and an empty text adds an empty line.
pub fn Document.add(edit self, condition: Condition, text: Str)
    fails OptionError | LoneCarriageReturn {
  claim if fails { identical(self, old self) }

  formula = @options.resolve(condition)
  texts = split_lines(text)
  if texts.any(line => line.has('\r')) { fail LoneCarriageReturn {} }
  for line in take texts { @lines.push(Line { condition: formula, text: line }) }
}

// Returns the file, in which every line ends with the syntax's newline.
pub fn Document.render(self, language: Syntax) -> Text fails SyntaxError | Clash {
  steps = lay_out(@options.space, @allowed, @lines, syntax.branching_of(language))
  render.render(steps, @options.declared, language)
}
