// The syntaxes of real languages, as a user would describe them.

import variants { Operator, Syntax }

// This is the README's.
pub const python = Syntax {
  open: "if <guard>:",
  else_if: "elif <guard>:",
  otherwise: "else:",
  close: none,
  on: "<name>",
  off: "not <name>",
  equals: "<name> == '<value>'",
  differs: "<name> != '<value>'",
  names: :identifier,
  values: :without(`'\`),
  all_of: Operator { between: " and " },
  any_of: Operator { between: " or " },
  indent: "    ",
  filler: "pass",
  comment: "#",
}

// This is the demo's.
pub const shell = Syntax {
  open: "if <guard>; then",
  else_if: "elif <guard>; then",
  otherwise: "else",
  close: "fi",
  on: `[ -n "$<name>" ]`,
  off: `[ -z "$<name>" ]`,
  equals: `[ "$<name>" = <value> ]`,
  differs: `[ "$<name>" != <value> ]`,
  names: :identifier,
  values: :word,
  all_of: Operator { between: " && " },
  any_of: Operator { between: " || " },
  group: `{ <guard>; }`,
  indent: "  ",
  filler: ":",
  comment: "#",
}
