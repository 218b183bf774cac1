// Finds a statement that sets or unsets an option, which would change what the later guards see.

import ./options { Option }
import ./spelling { is_name_byte }
import ./syntax { Syntax, variable_slot }

// What the tests of the declared options read, such as DEBUG and OS_LINUX in C.
pub type Variables { names: Set<List<u8>>, longest: Size }

pub fn Variables.new(options: [Option], syntax: Syntax) -> Variables {
  names = syntax.variables_of(options)
  Variables {
    names: Set.of(names.map(name => copy name.bytes)),
    longest: names.map(name => name.size).max() else 0,
  }
}

pub fn Variables.are_set_by(self, code: Str, syntax: Syntax) -> Bool {
  statement = code.trim_prefix("\u{feff}").trim_start()
  syntax.assignments.any(form => @begins_with(statement, form))
    and not syntax.comparisons.any(form => @begins_with(statement, form))
}

fn Variables.begins_with(self, code: [u8], form: Str) -> Bool {
  (before, rest) = form.cut_text(variable_slot)
  after = rest else panic("the syntax has been checked")
  start = end_of_match(code, 0, before) else return false

  // A name needn't be a single word, so each place where it could end is tried.
  for end in start..=min(code.size, start + @longest) {
    if not splits_word(code, end)
        and end_of_match(code, end, after) is some(last)
        and not splits_word(code, last)
        and @names.has(code[start..end]) {
      return true
    }
  }

  false
}

// A space in the pattern matches any white space, and has to have some only between two words.
fn end_of_match(code: [u8], start: Size, pattern: [u8]) -> Size? {
  var at = start
  for byte in pattern {
    if byte == ' ' {
      at = code.size - code[at..].trim_start().size
      if splits_word(code, at) { return none }
    } else {
      if code.get(at) != byte { return none }
      at += 1
    }
  }

  at
}

fn splits_word(code: [u8], at: Int) -> Bool {
  0 < at < code.size and is_name_byte(code[at - 1]) and is_name_byte(code[at])
}
