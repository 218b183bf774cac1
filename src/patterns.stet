// Finds a syntax's words and operators in a text, however they're spaced.

import ./words { splits_name }

// A space in the pattern matches any white space, and has to have some only between two words.
pub fn end_of_match(code: [u8], start: Size, pattern: [u8]) -> Size? {
  var at = start
  for byte in pattern {
    if byte == ' ' {
      at = code.size - code[at..].trim_start().size
      if splits_name(code, at) { return none }
    } else {
      if code.get(at) != byte { return none }
      at += 1
    }
  }

  at
}

// Says whether the mark comes next, and isn't just a part of some word.
pub fn is_whole_at(text: Str, at: Size, mark: Str) -> Bool {
  end_of_match(text, at, " {mark.trim()} ") is not none
}

// A mark that's only white space has to be inside the text.
pub fn has_whole(text: Str, mark: Str) -> Bool {
  first = mark.trim().get(0) else return not mark.is_empty() and text.trim().contains(mark)
  for at, byte in text.bytes {
    if byte == first and is_whole_at(text, at, mark) { return true }
  }

  false
}

test has_whole {
  "a or b", " or "       => true
  "(a)or(b)", " or "     => true
  "for order", " or "    => false
  "a||b", " || "         => true
  "a|b", " || "          => false
  "a ]&&[ b", " ] && [ " => true
  "a b", " "             => true
  " a ", " "             => false
  "a", ""                => false
}
