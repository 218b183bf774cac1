// Writes a file's steps as text.

import ./clashes { check_lines }
import ./options { Option }
import ./steps { Step }
import ./syntax { Syntax }

// The steps have to come from a layout that used only the branches that this syntax has.
pub fn render(steps: [Step], options: [Option], syntax: Syntax) -> Text {
  syntax.check(options)
  check_lines(steps, syntax)

  var out = "", depth = 0
  for step in steps {
    if step is :else_if(_) | :otherwise | :close { depth -= 1 }
    if text_of(step, options, syntax) is some(text) {
      if not text.is_empty() { out.add(syntax.indent.repeat(depth)) }
      out.add(text)
      out.add(syntax.newline)
    }

    if step is :open(_) | :else_if(_) | :otherwise { depth += 1 }
  }

  out
}

fn text_of(step: Step, options: [Option], syntax: Syntax) -> Text? {
  match step {
    :line(text) => text
    :open(guard) => syntax.fill(syntax.open, guard, options)
    :else_if(guard) =>
      syntax.fill(syntax.else_if else panic("the syntax has no else_if"), guard, options)
    :otherwise => syntax.otherwise else panic("the syntax has no otherwise")
    :close => syntax.close
  }
}
