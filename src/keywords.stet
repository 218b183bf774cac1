// Finds the user's own directives, such as #ifdef or fi, by their keywords.

import ./syntax { Syntax }
import ./words { is_ascii_word_byte }

// What a directive does to its chain, whether it's the package's or one of the user's lines.
pub type Role = opening | branching | closing

pub fn role_of_code(code: Str, is_closed_inline: Bool, syntax: Syntax) -> Role? {
  keywords = try syntax.keywords
  if not can_be_keyword(code, syntax) { return none }
  if begins_with_any(code, keywords.opening) {
    return if is_closed_inline { none } else { :opening }
  }

  if begins_with_any(code, keywords.branching) { return :branching }
  if begins_with_any(code, keywords.closing) { :closing } else { none }
}

// Says whether a line's last word closes its statement, as in "if x; then y; fi". Returns none if
// the line has no word, or the syntax closes nothing in that way.
pub fn closes_inline(bare: [u8], syntax: Syntax) -> Bool? {
  keywords = try syntax.keywords
  if not keywords.closes_inline { return none }
  word = try last_word(bare, syntax)
  keywords.closing.any(keyword => keyword.bytes == word)
}

fn last_word(code: [u8], syntax: Syntax) -> [u8]? {
  last = try code.find_last_where(byte => not syntax.ends_word(byte))
  before = code[..last].find_last_where(byte => syntax.ends_word(byte)) else -1
  code[before + 1..last + 1]
}

// If words go on until a separator, then fi=1 and if-up are no keywords.
fn can_be_keyword(code: Str, syntax: Syntax) -> Bool {
  if syntax.separators is none { return true }
  text = code.trim_start().bytes
  word = text[..text.find_where(byte => syntax.ends_word(byte)) else text.size]
  keyword_of(word) == word
}

pub fn begins_with_any(line: Str, keywords: [Text]) -> Bool {
  found = keyword_of(line)
  keywords.any(keyword => keyword_of(keyword) == found)
}

// A line's first word and the punctuation before it, with no spaces: "#ifdef" for " # ifdef X".
fn keyword_of(line: [u8]) -> List<u8> {
  var keyword = List<u8>(), is_in_word = false
  for byte in line {
    is_word_byte = is_ascii_word_byte(byte)
    if is_in_word and not is_word_byte { break }
    is_in_word = is_word_byte
    if not byte.is_space() { keyword.push(byte) }
  }

  keyword
}
