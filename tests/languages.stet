// The syntaxes of real languages, as a user would describe them.

import variants { Expansion, HereMark, Keywords, Operator, Option, Span, Status, Syntax }
import ./samples { Configuration }

pub type Language = c | python | shell

// This is the README's.
pub const python = Syntax {
  open: "if <guard>:",
  else_if: "elif <guard>:",
  otherwise: "else:",
  close: none,
  on: "<name>",
  off: "not <name>",
  equals: "<name> == '<value>'",
  differs: "<name> != '<value>'",
  names: :identifier,
  values: :without(`'\`),
  reserved: """
    False None True __debug__ and as assert async await break class continue def del elif else
    except finally for from global if import in is lambda nonlocal not or pass raise return try
    while with yield
    """.words()
    .map(word => copy word),
  all_of: Operator { between: " and " },
  any_of: Operator { between: " or " },
  indent: "    ",
  filler: "pass",
  comment: "#",
  continuation: `\`,
  spans: [
    Span { open: "'", close: "'", kind: :short_string },
    Span { open: `"`, close: `"`, kind: :short_string },
    Span { open: "'''", close: "'''", kind: :long_string },
    Span { open: `"""`, close: `"""`, kind: :long_string },
  ],
  escape: `\`,
  brackets: [("(", ")"), ("[", "]"), (`{`, "}")],
  decorator: "@",
  clauses: ["except", "finally"],
  assignments: ["<variable> ="],
  comparisons: ["<variable> =="],
  stop: "raise RuntimeError('<message>')",
  messages: :without(`'\`),
}

// This is the demo's.
pub const shell = Syntax {
  open: "if <guard>; then",
  else_if: "elif <guard>; then",
  otherwise: "else",
  close: "fi",
  on: `[ -n "$<name>" ]`,
  off: `[ -z "$<name>" ]`,
  equals: `[ "$<name>" = <value> ]`,
  differs: `[ "$<name>" != <value> ]`,
  names: :ascii_identifier,
  values: :word,
  all_of: Operator { between: " && " },
  any_of: Operator { between: " || " },
  group: `{ <guard>; }`,
  indent: "  ",
  filler: ":",
  comment: "#",
  continuation: `\`,
  is_continuation_strict: true,
  keywords: Keywords {
    opening: ["if"],
    branching: ["elif", "else"],
    closing: ["fi"],
    closes_inline: true,
  },
  spans: [
    Span { open: "'", close: "'", kind: :raw_string },
    Span { open: `"`, close: `"`, kind: :long_string },
  ],
  escape: `\`,
  separators: ";&|()<>",
  here_documents: [HereMark { open: "<<" }, HereMark { open: "<<-", ignores_tabs: true }],
  expansions: [
    Expansion { open: "((", nested: "(", close: ")" },
    Expansion { open: `${`, nested: `${`, close: "}" },
  ],
  joiners: ["&&", "||", "|"],
  assignments: ["<variable>=", "export <variable>=", "unset <variable>"],
  status: Status {
    marks: ["$?", `${?}`],
    ignored_after: [";", "&", "|"],
    set_after: [";", "&&", "||"],
    kept_by: [`{`, "}", "(", ")", "fi", "done", "esac"],
  },
  stop: "echo '<message>' >&2; exit 1",
  messages: :without(`'\`),
}

pub fn Language.syntax(self) -> Syntax {
  match self {
    :c => variants.c_preprocessor
    :python => python
    :shell => shell
  }
}

fn Language.set_flag(self, name: Str, is_on: Bool) -> Text {
  match self {
    :c => if is_on { "#define {name}" } else { "#undef {name}" }
    :python => "{name} = {if is_on { "True" } else { "False" }}"
    :shell => "{name}={if is_on { "1" } else { "" }}"
  }
}

pub fn Language.print_settings(self, options: [Option], configuration: Configuration) {
  for option in options {
    match option {
      :flag(name) => Console.print(@set_flag(name, configuration.has(name)))
      :choice(name, values) => for value in values {
        is_chosen = configuration.has("{name}_{value}")
        if self is :c {
          Console.print(@set_flag("{name}_{value}", is_chosen))
        } else if is_chosen {
          Console.print("{name}='{value}'")
        }
      }
    }
  }
}
