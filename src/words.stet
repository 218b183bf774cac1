// The bytes that make up a word. There are two answers, which differ only outside ASCII.

// These make up the language's own words: a keyword, a number, or the prefix of a string. A byte
// outside ASCII ends one, so #endifé begins with a keyword, and éR"( opens a raw string.
pub fn is_ascii_word_byte(byte: u8) -> Bool { byte.is_letter() or byte.is_digit() or byte == '_' }

pub const ascii_word_bytes = ascii_set_where(is_ascii_word_byte)

// A user's name may be in any script, so here a byte outside ASCII is taken for part of a letter.
// DEBUGé isn't the variable DEBUG, excepté isn't a clause, and éor has no operator.
pub fn is_name_byte(byte: u8) -> Bool { is_ascii_word_byte(byte) or byte >= 128 }

pub fn splits_name(code: [u8], at: Int) -> Bool {
  0 < at < code.size and is_name_byte(code[at - 1]) and is_name_byte(code[at])
}
