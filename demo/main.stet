// Prints a C header for three systems, and then the same settings as a shell script. Both begin
// with checks, which stop a build that isn't allowed.

import variants {
  Condition, Document, Expansion, HereMark, Keywords, Operator, Option, Requirement, Span, Status,
  Syntax,
}

const options: List<Option> = [
  :choice("OS", ["LINUX", "MAC", "WINDOWS"]),
  :flag("DEBUG"),
  :flag("ASAN"),
]

const linux: Condition = :equals("OS", "LINUX")
const mac: Condition = :equals("OS", "MAC")
const windows: Condition = :equals("OS", "WINDOWS")
const posix: Condition = :any_of([linux, mac])

const requirements: List<Requirement> = [
  Requirement { condition: :any_of([:off("ASAN"), :on("DEBUG")]), message: "ASAN needs DEBUG" },
  Requirement { condition: :any_of([:off("ASAN"), posix]), message: "no ASAN on Windows" },
]

data Setting { condition: Condition, name: Text, value: Text }

const settings: List<Setting> = [
  Setting { condition: :always, name: "VERSION", value: "3" },
  Setting { condition: linux, name: "POLLER", value: "epoll" },
  Setting { condition: mac, name: "POLLER", value: "kqueue" },
  Setting { condition: windows, name: "POLLER", value: "iocp" },
  Setting { condition: :all_of([windows, :on("ASAN")]), name: "ASAN_DLL", value: "1" },
  Setting { condition: :none_of([posix]), name: "WIDE_PATHS", value: "1" },
  Setting { condition: :on("DEBUG"), name: "LOG_LEVEL", value: "2" },
  Setting { condition: :all_of([:on("DEBUG"), posix]), name: "BACKTRACES", value: "1" },
  Setting { condition: :all_of([:on("ASAN"), posix]), name: "RED_ZONE", value: "64" },
  Setting { condition: :off("DEBUG"), name: "LOG_LEVEL", value: "0" },
]

const shell = Syntax {
  open: "if <guard>; then",
  else_if: "elif <guard>; then",
  otherwise: "else",
  close: "fi",
  on: `[ -n "$<name>" ]`,
  off: `[ -z "$<name>" ]`,
  equals: `[ "$<name>" = <value> ]`,
  differs: `[ "$<name>" != <value> ]`,
  names: :ascii_identifier,
  values: :word,
  all_of: Operator { between: " && " },
  any_of: Operator { between: " || " },
  group: `{ <guard>; }`,
  indent: "  ",
  filler: ":",
  comment: "#",
  continuation: `\`,
  is_continuation_strict: true,
  keywords: Keywords {
    opening: ["if"],
    branching: ["elif", "else"],
    closing: ["fi"],
    closes_inline: true,
  },
  spans: [
    Span { open: "'", close: "'", kind: :raw_string },
    Span { open: `"`, close: `"`, kind: :long_string },
  ],
  escape: `\`,
  separators: ";&|()<>",
  here_documents: [HereMark { open: "<<" }, HereMark { open: "<<-", ignores_tabs: true }],
  expansions: [
    Expansion { open: "((", nested: "(", close: ")" },
    Expansion { open: `${`, nested: `${`, close: "}" },
  ],
  joiners: ["&&", "||", "|"],
  assignments: ["<variable>=", "export <variable>=", "unset <variable>"],
  status: Status {
    marks: ["$?", `${?}`],
    ignored_after: [";", "&", "|"],
    set_after: [";", "&&", "||"],
    kept_by: [`{`, "}", "(", ")", "fi", "done", "esac"],
  },
  stop: "echo '<message>' >&2; exit 1",
  messages: :without(`'\`),
}

fn generate(syntax: Syntax, write: fn(Setting) -> Text) -> Text {
  var document = Document.new(options, requirements: requirements)
  document.add_checks()
  for setting in settings { document.add(setting.condition, write(setting)) }
  document.render(syntax)
}

fn main() {
  Console.print("==> settings.h")
  Console.print(generate(variants.c_preprocessor, it => "#define APP_{it.name} {it.value}"))
  Console.print("==> settings.sh")
  Console.print(generate(shell, it => "APP_{it.name}={it.value}"))
}
