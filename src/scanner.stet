// Follows the strings, comments and continued lines in a file, since a directive or an indent that
// landed inside one would become part of it.

import ./steps { Step }
import ./syntax { Span, Syntax }

// Where a step begins, given the lines before it.
pub type Place = new_line | continued_line | in_string | in_comment

// `code` is the whole of what begins at this step, with its later lines joined on and its block
// comments left out. So it's empty for those later lines, and for a directive.
pub data Reading { place: Place, code: Text = "" }

// Returns a reading for each step.
pub fn read_steps(steps: [Step], syntax: Syntax) -> List<Reading> {
  var readings = List<Reading>(), scanner = Scanner { syntax }, first = 0
  for at, step in steps {
    place = scanner.place()
    readings.push(Reading { place })
    if place is :new_line { first = at }
    if step is :line(text) { scanner.read(text, edit readings[first].code) }
  }

  readings
}

type Scanner { syntax: read Syntax, span: read Span? = none, is_continued: Bool = false }

fn Scanner.place(self) -> Place {
  span = @span else return if @is_continued { :continued_line } else { :new_line }
  if span.kind is :comment { :in_comment } else { :in_string }
}

// Reads the next line, and adds to `code` what isn't in a block comment.
fn Scanner.read(edit self, line: Str, edit code: Text) {
  var at = 0, code_start = 0
  while at < line.size {
    rest = line.bytes[at..]
    if @span is some(span) {
      if span.kind.has_escapes and @syntax.escape is some(mark) and rest.starts_with(mark) {
        at += mark.size + 1
      } else if rest.starts_with(span.close) {
        at += span.close.size
        if span.kind is :comment { code_start = at }
        @span = none
      } else {
        at += 1
      }
    } else if span_opened_by(rest, @syntax) is some(span) {
      if span.kind is :comment { code.add("{line[code_start..at]} ") }
      at += span.open.size
      @span = span
    } else if @syntax.comment is some(mark) and rest.starts_with(mark) {
      // The comment stays in the code, since some syntaxes write their directives as comments.
      code.add(line[code_start..])
      @is_continued = false
      return
    } else if @syntax.escape is some(mark) and rest.starts_with(mark) {
      at += mark.size + 1
    } else {
      // No mark begins inside a word, or PRIxPTR"(" would open a raw string in C.
      at += max(1, rest.skip(0, word_bytes))
    }
  }

  // An escape that's last in the line takes the line break, and so goes past the end.
  if @span is some(span) and span.kind is :short_string and at == line.size { @span = none }
  if @place() is :in_comment { return }

  tail = line[code_start..]
  continued = if @syntax.continuation is some(mark) {
    tail.trim_end().strip_suffix(mark)
  } else {
    none
  }

  @is_continued = continued is not none
  code.add(continued else tail)
}

const word_bytes = ascii_set_where(byte => byte.is_letter() or byte.is_digit() or byte == '_')

// The longest mark wins, as ''' does over '.
fn span_opened_by(text: [u8], syntax: Syntax) -> read Span? {
  var longest: read Span? = none
  for span in syntax.spans {
    if text.starts_with(span.open) and span.open.size > (longest?.open.size else 0) {
      longest = span
    }
  }

  longest
}
