// What a name, a value or a message may look like. Nothing is quoted or escaped, so one that the
// language reads differently would break its directive, or change what the directive means.

import unicode

// A `word` has only letters, digits and underscores, and an `identifier` is a word that doesn't
// begin with a digit. Letters may be from any script, except in an `ascii_identifier`. `without`
// lists the characters that can't appear, such as a closing quote.
pub type Spelling = anything | word | identifier | ascii_identifier | without(Text)

internal fn Spelling.allows(self, name: Str) -> Bool {
  match self {
    :anything => true
    :word => name.chars.all(is_in_word)
    :identifier => is_identifier(name)
    :ascii_identifier => is_identifier(name) and name.bytes.is_ascii()
    :without(banned) => not banned.chars.any(character => name.chars.has(character))
  }
}

fn is_identifier(name: Str) -> Bool {
  name.get(0) is some(first) and not first.is_digit() and name.chars.all(is_in_word)
}

fn is_in_word(character: Char) -> Bool {
  unicode.is_letter(character) or character.is_digit() or character == '_'
}

// Such a text would leave a hole in its directive, or cut the directive in two.
pub fn is_blank_or_multiline(text: Str) -> Bool {
  text.is_blank() or text.has('\n') or text.has('\r')
}

test Spelling.allows {
  :anything, "a b)"           => true
  :word, "64_bit"             => true
  :word, "x86-64"             => false
  :word, "x86–64"             => false
  :identifier, "_Größe2"      => true
  :identifier, "64_bit"       => false
  :identifier, "A B"          => false
  :ascii_identifier, "_size2" => true
  :ascii_identifier, "Größe"  => false
  :ascii_identifier, "64_bit" => false
  :without(`'\`), "a-b"       => true
  :without(`'\`), "it's"      => false
  :without(`'\`), `a\`        => false
}
