// The syntax of the C and C++ preprocessor.

import ./syntax { Keywords, Operator, Span, Syntax }

// C reads the digraph %: as #.
fn c_directives(words: [Str]) -> List<Text> {
  words.map(word => "#{word}") + words.map(word => "%:{word}")
}

fn c_raw_string(prefix: Str) -> Span {
  Span {
    open: "{prefix}\"<delimiter>(",
    close: `)<delimiter>"`,
    kind: :raw_string,
    delimiters: :without(" \t)\\"),
  }
}

// Tests a flag DEBUG by defined(DEBUG), and the value LINUX of a choice OS by defined(OS_LINUX).
pub const c_preprocessor = Syntax {
  open: "#if <guard>",
  else_if: "#elif <guard>",
  otherwise: "#else",
  close: "#endif",
  on: "defined(<name>)",
  off: "!defined(<name>)",
  equals: "defined(<name>_<value>)",
  differs: "!defined(<name>_<value>)",
  names: :identifier,
  values: :word,
  reserved: ["defined"],
  all_of: Operator { between: " && " },
  any_of: Operator { between: " || " },
  continuation: `\`,
  keywords: Keywords {
    opening: c_directives(["if", "ifdef", "ifndef"]),
    branching: c_directives(["elif", "elifdef", "elifndef", "else"]),
    closing: c_directives(["endif"]),
  },
  comment: "//",
  spans: [
    Span { open: "/*", close: "*/", kind: :comment },
    Span { open: `"`, close: `"`, kind: :short_string },
    Span { open: "'", close: "'", kind: :short_string },
    c_raw_string("R"),
    c_raw_string("LR"),
    c_raw_string("uR"),
    c_raw_string("UR"),
    c_raw_string("u8R"),
  ],
  escape: `\`,
  digit_separator: "'",
  assignments: c_directives([" define <variable>", " undef <variable>"]),
  stop: `#error "<message>"`,
  messages: :without(`"\`),
  can_have_several_values: true,
}
