// Helpers that render a few lines, and return the file, its first directive or the line at fault.

import variants { Clash, Condition, Document, Option, Syntax, c_preprocessor }
import ./platforms { platform_file }

pub const rendered_options: List<Option> = [
  :flag("DEBUG"),
  :flag("TRACE"),
  :choice("OS", ["LINUX", "MAC"]),
]

pub const debug: Condition = :on("DEBUG")

pub fn rendered(lines: [(Condition, Str)], syntax: Syntax = c_preprocessor) -> Text {
  var document = Document.new(rendered_options)
  for (condition, text) in lines { document.add(condition, text) }
  document.render(syntax)
}

// The line that the refusal quotes, or none if the lines give a file.
pub fn line_at_fault(lines: [(Condition, Str)], syntax: Syntax) -> Text? {
  _ = rendered(lines, syntax) catch Clash(clash) {
    line = line_of(clash)
    expect "{clash}".contains(line)
    return line
  }

  none
}

fn line_of(clash: Clash) -> Text {
  match clash {
    :continues_into_directive(line) | :open_across_directive(line) => line
    :unpaired_directive(line) | :empty_branch(line) | :indented_after_directive(line) => line
    :unfinished_statement(line) | :changes_option(line) | :cancels_indent(line) => line
    :reads_lost_status(line) => line
  }
}

// The condition is on the options of platforms.stet.
pub fn directive_for(condition: Condition, syntax: Syntax) -> Text {
  var file = platform_file([])
  file.add(condition, "x")
  file.render(syntax).lines()[0]
}
