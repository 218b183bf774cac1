// Writes a file's steps as text.

import ./checked_syntax { CheckedSyntax }
import ./clashes { Clash, check_lines }
import ./guards { fill_guard }
import ./options { Option }
import ./reading { Reading, read_steps }
import ./steps { Draft, Step }
import ./syntax { Syntax }

spec fn has_directive_for(syntax: Syntax, step: Step) -> Bool {
  (if step is :else_if(_) { syntax.else_if is not none })
    and (if step is :otherwise { syntax.otherwise is not none })
}

pub fn render(draft: Draft, options: [Option], syntax: Syntax) -> Text {
  proved require every step in draft.steps { has_directive_for(syntax, step) }

  steps = draft.steps
  checked = CheckedSyntax.new(syntax, options)
  readings = read_steps(steps, syntax)
  check_lines(draft, readings, checked)

  // `unfilled` is the directive of the current branch, for as long as that has no statement.
  var out = "", depth = 0, unfilled: Text? = none
  for at, step in steps {
    if step is :else_if(_) | :otherwise | :close {
      if unfilled.take() is some(directive) { fill_branch(edit out, directive, depth, syntax) }
      depth -= 1
    }

    text = text_of(step, checked) else continue
    reading = readings[at]
    write_lines(edit out, text, if reading.takes_indent { depth } else { 0 }, syntax)
    match step {
      :open(_) | :else_if(_) | :otherwise => {
        unfilled = text
        depth += 1
      }
      :line(_) => if syntax.is_statement(reading.code) { unfilled = none }
      :close => {}
    }
  }

  out
}

// Indentation alone can't show where a branch ends if there's no statement in it.
fn fill_branch(edit out: Text, directive: Str, depth: Int, syntax: Syntax) {
  if not syntax.filler.is_blank() {
    write_lines(edit out, syntax.filler, depth, syntax)
  } else if syntax.ends_by_indentation() {
    fail Clash.empty_branch(directive)
  }
}

// A template may have several lines.
fn write_lines(edit out: Text, text: Str, depth: Int, syntax: Syntax) {
  for part in text.split('\n') {
    line = part.trim_suffix("\r")
    if not line.is_empty() {
      for _ in 0..depth { out.add(syntax.indent) }
    }

    out.add(line)
    out.add(syntax.newline)
  }
}

fn text_of(step: Step, checked: CheckedSyntax) -> Text? {
  proved require has_directive_for(checked.syntax, step)

  syntax = checked.syntax
  match step {
    :line(text) => text
    :open(guard) => fill_guard(syntax.open, guard, checked)
    :else_if(guard) =>
      fill_guard(syntax.else_if else panic("the syntax has no else_if"), guard, checked)
    :otherwise => syntax.otherwise else panic("the syntax has no otherwise")
    :close => syntax.close
  }
}
