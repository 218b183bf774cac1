// Follows a statement that goes on past its line with no continuation mark. A guard there would
// become part of it.

import ./syntax { Syntax }

// Holds the steps whose lines have left it waiting for an operand, a definition or a bracket.
pub type Statement {
  operator: Size? = none,
  decorator: Size? = none,
  open_brackets: List<Size> = [],
}

pub fn Statement.new() -> Statement { Statement {} }

pub fn Statement.is_in_brackets(self) -> Bool { not @open_brackets.is_empty() }

// The step whose line has left the statement unfinished.
pub fn Statement.unfinished_by(self) -> Size? {
  @open_brackets.first() else @operator else @decorator
}

// `bare` is the step's line without its comments, or anything that's quoted or escaped.
pub fn Statement.read(edit self, step: Size, bare: [u8], is_new_line: Bool, syntax: Syntax) {
  code = bare.trim()
  if code.is_empty() { return }

  if is_new_line and not @is_in_brackets() {
    @decorator = if syntax.decorator is some(mark) and code.starts_with(mark) { step } else { none }
  }

  @operator = if syntax.joiners.any(mark => code.ends_with(mark)) { step } else { none }
  if syntax.brackets.is_empty() { return }
  for at, byte in code {
    for (open, close) in syntax.brackets {
      if byte == open[0] and code[at..].starts_with(open) {
        @open_brackets.push(step)
      } else if byte == close[0] and code[at..].starts_with(close) {
        _ = @open_brackets.pop()
      }
    }
  }
}
