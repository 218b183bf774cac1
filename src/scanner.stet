// Follows the strings, comments and continued lines in a file, since a directive or an indent that
// landed inside one would become part of it.

import ./delimiters { HereDocument, OpenSpan, here_document_opened_by, span_opened_by }
import ./keywords { closes_inline }
import ./statement { Statement }
import ./status { StatusReader }
import ./steps { Step }
import ./syntax { Expansion, Syntax }
import ./syntax_error { Overrun }
import ./words { ascii_word_bytes, splits_name }

// Where a step begins, given the lines before it.
pub type Place = new_line | continued_line | in_string | in_comment

pub data Reading {
  place: Place,
  keeps_indent: Bool = false,  // The line gets its guard's indent even if it's a continued one.
  is_in_brackets: Bool,
  unfinished_by: Size?,  // This is the earlier step whose statement isn't finished yet.

  // The whole of what begins at this step, with its later lines joined on and its block comments
  // left out. So it's empty for those later lines, and for a directive.
  code: Text = "",
  is_closed_inline: Bool = false,  // The last word of that code is a closing keyword.
  keeps_status: Bool = false,      // That code runs no command.

  reads_status: Bool = false,  // This line reads the status from before its statement.
}

// Returns a reading for each step.
pub fn read_steps(steps: [Step], syntax: Syntax) -> List<Reading> {
  var readings = List<Reading>(), first = 0
  var scanner = Scanner.new(syntax), current = Statement.new()
  for at, step in steps {
    place = scanner.place()
    readings.push(Reading {
      place,
      is_in_brackets: current.is_in_brackets(),
      unfinished_by: current.unfinished_by(),
    })

    is_new_line = scanner.is_at_new_line()
    if is_new_line { first = at }
    :line(text) = step else continue
    readings[at].keeps_indent = scanner.keeps_indent(text)
    scanner.status.begin_line(is_new_line and current.unfinished_by() is none)
    scanner.read(text, edit readings[first].code)
    readings[at].reads_status = scanner.status.is_read
    readings[first].keeps_status =
      is_new_line and syntax.status.kept_by.any(line => line.bytes == scanner.bare.trim())

    current.read(at, scanner.bare, is_new_line, syntax)
    if closes_inline(scanner.bare, syntax) is some(closes) {
      readings[first].is_closed_inline = closes
    }
  }

  readings
}

pub type Scanner {
  syntax: read Syntax,
  begins_mark: [Bool; 256],  // Most bytes begin none, and so needn't be compared with each.
  span: OpenSpan? = none,

  // The latest line is continued if it ends with the mark, even before spaces or after an escape,
  // as in C. It's strictly continued if the mark is last and isn't quoted or escaped.
  is_continued: Bool = false,
  is_strictly_continued: Bool = false,
  has_mark_in_word: Bool = false,  // It has a comment's mark that begins none, as in $#.
  // It has a comment or a short string that only its end closed.
  ended_with_line: Overrun? = none,

  expansion: read Expansion? = none,
  nesting: Size = 0,  // How many closing marks the expansion still needs.

  // Those that have been opened and not ended. Their bodies begin after the whole of that line.
  here_documents: Deque<OpenDocument> = Deque(),
  is_in_body: Bool = false,

  status: StatusReader,

  // The latest line without its comments, and with a `mask` in place of what's quoted or escaped.
  bare: List<u8> = [],
}

// A body reads the status that there was at its mark, whatever follows that in the line.
data OpenDocument { document: HereDocument, can_read_status: Bool }

const mask: u8 = 0

pub fn Scanner.new(syntax: Syntax) -> Scanner {
  marks = [syntax.comment, syntax.escape].filter_map(mark => mark)
    + syntax.spans.map(span => span.open)
    + syntax.here_documents.map(mark => mark.open)
    + syntax.expansions.flat_map(it => [it.open, it.nested, it.close])
    + syntax.status.marks

  var begins_mark = [false; 256]
  for mark in marks { begins_mark[mark[0]] = true }
  Scanner { syntax, begins_mark, status: StatusReader.new(syntax.status) }
}

fn Scanner.place(self) -> Place {
  if not @here_documents.is_empty() { return :in_string }
  span = @span else return if @is_continued { :continued_line } else { :new_line }
  if span.kind is :comment { :in_comment } else { :in_string }
}

fn Scanner.is_at_new_line(self) -> Bool {
  match @place() {
    :new_line => true
    :continued_line => @syntax.is_continuation_strict and not @is_strictly_continued
    :in_string | :in_comment => false
  }
}

pub fn Scanner.overrun_of(take self, text: Str) -> Overrun? {
  var code = ""
  @read(text, edit code)
  match @place() {
    :in_string => :open_string
    :in_comment => :open_comment
    :new_line | :continued_line => if @is_at_new_line() { @ended_with_line } else { :continuation }
  }
}

// A syntax with no separators takes $# for a comment, and so indents the next line. Describing them
// mustn't change a file that's right without them, so that indent stays unless it would split a
// word or an operator.
fn Scanner.keeps_indent(self, next_line: Str) -> Bool {
  if not @has_mark_in_word { return false }
  before = @bare.last() else return true
  after = next_line.get(0) else return true
  not @is_strictly_continued
    or before.is_space()
    or after.is_space()
    or @syntax.ends_word(before) != @syntax.ends_word(after)
}

// Reads the next line, and adds to `code` what isn't in a block comment or a here-document's body.
fn Scanner.read(edit self, line: Str, edit code: Text) {
  continues_word = @is_strictly_continued and @is_in_word()
  @is_strictly_continued = false
  @has_mark_in_word = false
  @ended_with_line = none
  @bare.clear()
  if @is_in_body { return @read_body(line) }
  if continues_word { @bare.push(mask) }

  var at = 0, code_start = 0
  while at < line.size {
    rest = line.bytes[at..]
    if @begins_mark[rest[0]] and @can_read_status() { @status.look_at(rest) }
    if @span is some(span) {
      if span.kind.has_escapes and @syntax.escape is some(mark) and rest.starts_with(mark) {
        at += mark.size + 1
      } else if rest.starts_with(span.close) {
        at += span.close.size
        if span.kind is :comment { code_start = at }
        @bare.push(if span.kind is :comment { ' ' } else { mask })
        @span = none
      } else {
        at += 1
      }
    } else if not @begins_mark[rest[0]] {
      at += @read_plain(rest)
    } else if span_opened_by(rest, @syntax) is some(span) {
      if span.kind is :comment { code.add("{line[code_start..at]} ") }
      at += span.size
      @span = span
    } else if @begins_comment(rest) {
      // The comment stays in the code, since some syntaxes write their directives as comments.
      code.add(line[code_start..])
      @ended_with_line = :line_comment
      @is_continued = false
      @is_in_body = not @here_documents.is_empty()
      return
    } else {
      if @syntax.comment is some(mark) and rest.starts_with(mark) { @has_mark_in_word = true }
      at += @read_mark(rest) else @read_plain(rest)
    }
  }

  // An escape that's last in the line takes the line break, and so goes past the end.
  if @span is some(span) and span.kind is :short_string and at == line.size {
    @span = none
    @ended_with_line = :open_string
  }

  if @span?.kind == :comment { return }

  tail = line[code_start..]
  continued = if @syntax.continuation is some(mark) {
    tail.trim_end().strip_suffix(mark)
  } else {
    none
  }

  @is_continued = continued is not none
  code.add(continued else tail)

  if @syntax.continuation is some(mark) and @bare.ends_with(mark) {
    @bare.truncate(@bare.size - mark.size)
    @is_strictly_continued = true
  } else {
    @is_in_body = @span is none and not @here_documents.is_empty()
  }
}

fn Scanner.read_body(edit self, line: Str) {
  if @here_documents[0].document.is_ended_by(line) {
    _ = @here_documents.pop_front()
  } else if @here_documents[0].can_read_status {
    var at = 0
    while at < line.size {
      @status.look_at(line.bytes[at..])
      at += @syntax.escaped_by(line.bytes[at..]) else 1
    }
  }

  @is_in_body = not @here_documents.is_empty()
  @is_continued = false
}

// Whether a mark at this point would read the status from before its statement.
fn Scanner.can_read_status(self) -> Bool {
  not @status.is_set and (@span?.kind.has_escapes else true)
}

fn Scanner.is_in_word(self) -> Bool {
  @syntax.separators is not none and @bare.last() is some(byte) and not @syntax.ends_word(byte)
}

fn Scanner.begins_comment(self, text: [u8]) -> Bool {
  mark = @syntax.comment else return false
  text.starts_with(mark) and @expansion is none and not @is_in_word()
}

// Reads an escape, or the mark of an expansion or a here-document, and returns its size.
fn Scanner.read_mark(edit self, text: [u8]) -> Size? {
  size = try (@syntax.escaped_by(text) else @read_expansion(text) else @read_here_mark(text))
  @bare.push(mask)
  size
}

fn Scanner.read_expansion(edit self, text: [u8]) -> Size? {
  current = @expansion else {
    opened = try @syntax.expansions.first_where(it => text.starts_with(it.open))
    @expansion = opened
    @nesting = 1
    return opened.open.size
  }

  if text.starts_with(current.nested) {
    @nesting += 1
    return current.nested.size
  }

  if not text.starts_with(current.close) { return none }
  @nesting -= 1
  if @nesting == 0 { @expansion = none }
  current.close.size
}

fn Scanner.read_here_mark(edit self, text: [u8]) -> Size? {
  // The last two characters of <<< are no mark.
  if @expansion is not none or @bare.last() == text.first() { return none }
  document = try here_document_opened_by(text, @syntax)
  can_read_status = @can_read_status() and not document.is_quoted
  @here_documents.push_back(OpenDocument { document, can_read_status })
  document.size
}

// Reads up to where the next mark could begin. None begins inside a word, or PRIxPTR"(" would open
// a raw string in C.
fn Scanner.read_plain(edit self, text: [u8]) -> Size {
  var size = 0
  while size < text.size and (size == 0 or not @begins_mark[text[size]]) {
    size = end_of_number(text, size, @syntax) else max(size + 1, text.skip(size, ascii_word_bytes))
  }

  @bare.extend(text[..size])
  @status.read_plain(text[..size], @expansion is not none)
  size
}

// A number begins with a digit, and may have letters and points, as in 0x1.A'Bp0. Unless the syntax
// has a separator for its digits, it needn't be told from other words.
fn end_of_number(text: [u8], start: Size, syntax: Syntax) -> Size? {
  separator = try syntax.digit_separator
  if not text[start].is_digit() or splits_name(text, start) { return none }

  var at = start
  loop {
    at = text.skip(at, ascii_word_bytes)
    if text.get(at) == '.' {
      at += 1
    } else if text[at..].strip_prefix(separator)?.first() is some(next)
        and ascii_word_bytes.has(next) {
      at += separator.size
    } else {
      return at
    }
  }
}
