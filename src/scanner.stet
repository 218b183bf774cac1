// Tells a file's code from its strings, comments and here-documents, a line at a time. It only
// reports what it finds, and other modules judge that.

import ./delimiters { HereDocument, OpenSpan, here_document_opened_by, span_opened_by }
import ./status { LineStatus }
import ./syntax { Expansion, Syntax }
import ./syntax_error { Overrun }
import ./words { ascii_word_bytes, splits_name }

// Where a line begins, given the lines before it.
pub type Place = new_line | continued_line | in_string | in_comment

// Whether a line ends with the syntax's continuation mark, and how.
pub type Continuation =
  | absent
  | ignored  // The mark is in a comment or a here-document's body, and continues nothing.
  | loose    // It's quoted, escaped or followed by spaces, which will do in C but not in the shell.
  | strict

pub data ScannedLine {
  // The line without its block comments or its continuation mark. A line comment stays, since some
  // syntaxes write their directives as comments. A here-document's body has no code.
  code: Text = "",

  // The code with no comment at all, and with a `mask` in place of what's quoted or escaped.
  bare: List<u8> = [],

  status: LineStatus = LineStatus.new(),
  has_false_comment: Bool = false,  // It has a comment's mark that begins none, as in $#.
  cut_off: Overrun? = none,         // It has a comment or a short string that only its end closed.
  continuation: Continuation = :absent,
  next_place: Place = :new_line,
}

const mask: u8 = 0

// Says whether the language reads the next line as more of this one.
pub fn ScannedLine.goes_on(self, syntax: Syntax) -> Bool {
  match @next_place {
    :new_line => false
    :continued_line => @continuation is :strict or not syntax.is_continuation_strict
    :in_string | :in_comment => true
  }
}

fn ScannedLine.ends_in_word(self, syntax: Syntax) -> Bool {
  syntax.separators is not none and @bare.last() is some(byte) and not syntax.ends_word(byte)
}

// Holds what one line leaves open for the next.
pub type Scanner {
  syntax: read Syntax,
  begins_mark: [Bool; 256],  // Most bytes begin none, and so needn't be compared with each.

  span: OpenSpan? = none,
  continues_word: Bool = false,

  expansion: read Expansion? = none,
  nesting: Size = 0,  // How many closing marks the expansion still needs.

  // Those that have been opened and not ended. Their bodies begin after the whole of that line.
  here_documents: Deque<OpenDocument> = Deque(),
  is_in_body: Bool = false,
}

data OpenDocument { document: HereDocument, can_read_status: Bool }

pub fn Scanner.new(syntax: Syntax) -> Scanner {
  marks = [syntax.comment, syntax.escape].filter_map(mark => mark)
    + syntax.spans.map(span => span.open)
    + syntax.here_documents.map(mark => mark.open)
    + syntax.expansions.flat_map(it => [it.open, it.nested, it.close])
    + syntax.status.marks

  var begins_mark = [false; 256]
  for mark in marks { begins_mark[mark[0]] = true }
  Scanner { syntax, begins_mark }
}

// Reads the next line, which begins with this status. It reuses the memory of the `previous` one.
pub fn Scanner.read(
  edit self,
  text: Str,
  status: LineStatus = LineStatus.new(),
  take previous: ScannedLine = ScannedLine {},
) -> ScannedLine {
  var line = ScannedLine { status, code: take previous.code, bare: take previous.bare }
  line.code.clear()
  line.bare.clear()

  var tail: Str = ""
  if @is_in_body { @read_body(text, edit line) } else { tail = @read_code(text, edit line) }
  @end_line(text, tail, edit line)
  line
}

fn Scanner.read_body(edit self, text: Str, edit line: ScannedLine) {
  if @here_documents[0].document.is_ended_by(text) {
    _ = @here_documents.pop_front()
  } else if @here_documents[0].can_read_status {
    line.status.read_body(text, @syntax)
  }
}

// Returns the line's tail, which follows its last block comment, and isn't in its `code` yet.
fn Scanner.read_code(edit self, text: Str, edit line: ScannedLine) -> Str {
  from text

  if @continues_word { line.bare.push(mask) }

  var at = 0, tail_start = 0
  while at < text.size {
    rest = text.bytes[at..]
    if @span.take() is some(span) {
      is_comment = span.kind is :comment
      at += @read_span(span, rest, edit line)
      if is_comment { tail_start = at }
    } else if @begins_mark[rest[0]] {
      size = @read_mark(rest, edit line) else @read_plain(rest, edit line)
      if @is_in_comment() {
        line.code.add(text[tail_start..at])
        line.code.push(' ')
        tail_start = at + size
      }

      at += size
    } else {
      at += @read_plain(rest, edit line)
    }
  }

  // An escape that's last in the line takes the line break, and so goes past the end.
  if @span?.kind == :short_string and at == text.size {
    @span = none
    line.cut_off = :open_string
  }

  text[tail_start..]
}

// Takes any continuation mark off the line, and works out where the next one begins.
fn Scanner.end_line(edit self, text: Str, tail: Str, edit line: ScannedLine) {
  var code = tail, has_bare_mark = false
  if @syntax.continuation is some(mark) {
    ends_in_code = line.cut_off != :line_comment and not @is_in_comment()
    has_bare_mark = ends_in_code and line.bare.ends_with(mark)
    if has_bare_mark { line.bare.truncate(line.bare.size - mark.size) }
    if ends_in_code and tail.trim_end().strip_suffix(mark) is some(before) {
      code = before
      line.continuation = if has_bare_mark { :strict } else { :loose }
    } else if text.trim_end().ends_with(mark) {
      line.continuation = :ignored
    }
  }

  line.code.add(code)
  line.next_place = @place_after(line.continuation)
  @continues_word = has_bare_mark and line.ends_in_word(@syntax)
  @is_in_body = not has_bare_mark and @span is none and not @here_documents.is_empty()
}

fn Scanner.place_after(self, continuation: Continuation) -> Place {
  if not @here_documents.is_empty() { return :in_string }
  if @is_in_comment() { return :in_comment }
  if @span is not none { return :in_string }
  if continuation is :loose | :strict { :continued_line } else { :new_line }
}

fn Scanner.is_in_comment(self) -> Bool { @span?.kind == :comment }

// Reads to the end of the span, and returns the size of that. If the line ends first, it stays
// open.
fn Scanner.read_span(edit self, take span: OpenSpan, text: [u8], edit line: ScannedLine) -> Size {
  has_escapes = span.kind.has_escapes
  var at = 0
  while at < text.size {
    rest = text[at..]
    if has_escapes and @begins_mark[rest[0]] {
      line.status.look_at(rest, @syntax)
      if @syntax.escape is some(mark) and rest.starts_with(mark) {
        at += mark.size + 1
        continue
      }
    }

    if rest.starts_with(span.close) {
      line.bare.push(if span.kind is :comment { ' ' } else { mask })
      return at + span.close.size
    }

    at += 1
  }

  @span = span
  at
}

// Reads the mark that the text begins with, if any, and returns its size. That of a line comment
// takes in the rest of the line.
fn Scanner.read_mark(edit self, text: [u8], edit line: ScannedLine) -> Size? {
  line.status.look_at(text, @syntax)
  @span = span_opened_by(text, @syntax)
  if @span is some(span) { return span.size }

  if @syntax.comment is some(mark) and text.starts_with(mark) {
    if @expansion is none and not line.ends_in_word(@syntax) {
      line.cut_off = :line_comment
      return text.size
    }

    line.has_false_comment = true
  }

  size = try (@syntax.escaped_by(text) else @read_expansion(text) else @read_here_mark(text, line))
  line.bare.push(mask)
  size
}

fn Scanner.read_expansion(edit self, text: [u8]) -> Size? {
  current = @expansion else {
    opened = try @syntax.expansions.first_where(it => text.starts_with(it.open))
    @expansion = opened
    @nesting = 1
    return opened.open.size
  }

  if text.starts_with(current.nested) {
    @nesting += 1
    return current.nested.size
  }

  if not text.starts_with(current.close) { return none }
  @nesting -= 1
  if @nesting == 0 { @expansion = none }
  current.close.size
}

fn Scanner.read_here_mark(edit self, text: [u8], line: ScannedLine) -> Size? {
  // The last two characters of <<< are no mark.
  if @expansion is not none or line.bare.last() == text.first() { return none }
  document = try here_document_opened_by(text, @syntax)
  can_read_status = line.status.reaches(document)
  @here_documents.push_back(OpenDocument { document, can_read_status })
  document.size
}

// Reads up to where the next mark could begin. None begins inside a word, or PRIxPTR"(" would open
// a raw string in C.
fn Scanner.read_plain(edit self, text: [u8], edit line: ScannedLine) -> Size {
  var size = 0
  while size < text.size and (size == 0 or not @begins_mark[text[size]]) {
    size = end_of_number(text, size, @syntax) else max(size + 1, text.skip(size, ascii_word_bytes))
  }

  line.bare.extend(text[..size])
  line.status.read_plain(text[..size], @expansion is not none, @syntax)
  size
}

// A number begins with a digit, and may have letters and points, as in 0x1.A'Bp0. Unless the syntax
// has a separator for its digits, it needn't be told from other words.
fn end_of_number(text: [u8], start: Size, syntax: Syntax) -> Size? {
  separator = try syntax.digit_separator
  if not text[start].is_digit() or splits_name(text, start) { return none }

  var at = start
  loop {
    at = text.skip(at, ascii_word_bytes)
    if text.get(at) == '.' {
      at += 1
    } else if text[at..].strip_prefix(separator)?.first() is some(next)
        and ascii_word_bytes.has(next) {
      at += separator.size
    } else {
      return at
    }
  }
}
