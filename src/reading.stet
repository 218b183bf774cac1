// Reads a file's steps in order, and notes what the checks of lines and the indent need to know.

import ./indent { takes_indent }
import ./keywords { closes_inline }
import ./scanner { Continuation, Place, ScannedLine, Scanner }
import ./statement { Statement }
import ./status { LineStatus, keeps_status }
import ./steps { Step }
import ./syntax { Syntax }

pub data Reading {
  // These say where the step begins.
  place: Place,
  is_in_brackets: Bool,
  unfinished_by: Size?,  // This is the earlier step whose statement isn't finished yet.

  // These are about the step's own line. A directive has the defaults.
  takes_indent: Bool = true,
  reads_status: Bool = false,  // It reads the status from before its statement.
  continuation: Continuation = :absent,

  // The whole of what begins at this step, with its later lines joined on and its block comments
  // left out. So it's empty for those later lines, and for a directive.
  code: Text = "",
  is_closed_inline: Bool = false,  // The last word of that code is a closing keyword.
  keeps_status: Bool = false,      // That code runs no command.
}

// Returns a reading for each step.
pub fn read_steps(steps: [Step], syntax: Syntax) -> List<Reading> {
  var scanner = Scanner.new(syntax), current = Statement.new(), previous = ScannedLine {}
  var readings = List<Reading>(), first = 0
  for at, step in steps {
    readings.push(Reading {
      place: previous.next_place,
      is_in_brackets: current.is_in_brackets(),
      unfinished_by: current.unfinished_by(),
    })

    :line(text) = step else continue
    readings[at].takes_indent = takes_indent(text, previous, syntax)
    is_new_line = not previous.goes_on(syntax)
    if is_new_line { first = at }
    begins_statement = is_new_line and current.unfinished_by() is none
    status = if begins_statement { LineStatus.new() } else { previous.status.carried_over() }
    line = scanner.read(text, status, previous)

    readings[at].reads_status = line.status.is_read
    readings[at].continuation = line.continuation
    readings[first].add_code(line, is_new_line, syntax)
    current.read(at, line.bare, is_new_line, syntax)
    previous = line
  }

  readings
}

fn Reading.add_code(edit self, line: ScannedLine, is_first: Bool, syntax: Syntax) {
  @code.add(line.code)
  @is_closed_inline = closes_inline(line.bare, syntax) else @is_closed_inline
  @keeps_status = is_first and keeps_status(line.bare, syntax)
}
