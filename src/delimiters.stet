// Reads the mark that opens a string or a comment, to find what will end it.

import ./syntax { Span, SpanKind, Syntax, delimiter_slot }

// `size` is that of the opening mark, with any delimiter in it.
pub data OpenSpan { kind: SpanKind, size: Size, close: Text }

// The longest mark wins, as ''' does over '.
pub fn span_opened_by(text: [u8], syntax: Syntax) -> OpenSpan? {
  var longest: OpenSpan? = none
  for span in syntax.spans {
    if span.open.get(0) == text.first()
        and opened(span, text) is some(found)
        and found.size > (longest?.size else 0) {
      longest = found
    }
  }

  longest
}

fn opened(span: Span, text: [u8]) -> OpenSpan? {
  (before, after) = span.open.cut_text(delimiter_slot)
  rest = try text.strip_prefix(before)
  end = after else return OpenSpan { kind: span.kind, size: before.size, close: span.close }
  delimiter = try rest[..try rest.find_bytes(end)].utf8()
  if not span.delimiters.allows(delimiter) { return none }
  OpenSpan {
    kind: span.kind,
    size: before.size + delimiter.size + end.size,
    close: span.close.replace(delimiter_slot, delimiter),
  }
}

// `size` is that of the opening mark, up to the end of its word.
pub data HereDocument { size: Size, word: List<u8>, is_quoted: Bool, ignores_tabs: Bool }

pub fn HereDocument.is_ended_by(self, line: Str) -> Bool {
  @word == if @ignores_tabs { line.trim_start_chars("\t").bytes } else { line.bytes }
}

pub fn here_document_opened_by(text: [u8], syntax: Syntax) -> HereDocument? {
  marks = syntax.here_documents.filter(mark => text.starts_with(mark.open))
  longest = try marks.max_by(mark => mark.open.size)
  start = text.size - text[longest.open.size..].trim_start().size

  // Quotes and escapes aren't part of the word.
  var word = List<u8>(), at = start
  while at < text.size {
    rest = text[at..]
    if span_opened_by(rest, syntax) is some(quote) {
      quoted = rest[quote.size..].cut_bytes(quote.close).0
      word.extend(quoted)
      at += quote.size + quoted.size + quote.close.size
    } else if syntax.escaped_by(rest) is some(size) {
      word.push(rest[size - 1])
      at += size
    } else if syntax.ends_word(rest[0]) {
      break
    } else {
      word.push(rest[0])
      at += 1
    }
  }

  // There's no word, as in <<<, or its quote isn't closed.
  if at == start or at > text.size { return none }
  is_quoted = word.size < at - start
  HereDocument { size: at, word, is_quoted, ignores_tabs: longest.ignores_tabs }
}
