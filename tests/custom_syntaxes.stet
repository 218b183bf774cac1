// Syntaxes with a user's own pairs, templates or grouping, for the options of platforms.stet.

import variants { Operator, Pair, Syntax, c_preprocessor }
import ./languages { python, shell }

pub fn with_pairs(pairs: [Pair], syntax: Syntax = c_preprocessor) -> Syntax {
  Syntax { ..syntax, pairs }
}

pub fn for_flag(name: Str, test: Str, opposite: Str) -> Pair {
  Pair { subject: :flag(name), test, opposite }
}

pub fn for_os(value: Str, test: Str, opposite: Str) -> Pair {
  Pair { subject: :value("OS", value), test, opposite }
}

pub const apple = for_os("MAC", "defined(__APPLE__)", "!defined(__APPLE__)")

pub const native_c = with_pairs([
  for_os("LINUX", "defined(__linux__)", "!defined(__linux__)"),
  apple,
  for_os("WINDOWS", "defined(_WIN32)", "!defined(_WIN32)"),
  for_flag("DEBUG", "!defined(NDEBUG)", "defined(NDEBUG)"),
])

pub const native_python =
  with_pairs([for_os("WINDOWS", "sys.platform == 'win32'", "sys.platform != 'win32'")], python)

pub const native_shell =
  with_pairs([for_flag("DEBUG", `[ "$LOG" = debug ]`, `[ "$LOG" != debug ]`)], shell)

pub const from_environment =
  for_flag("DEBUG", "os.environ.get('DEBUG') == '1'", "os.environ.get('DEBUG') != '1'")

// These take -DDEBUG=0 for off.
pub const nonzero_c = Syntax {
  ..c_preprocessor,
  on: "defined(<name>) && <name>",
  off: "!defined(<name>) || !<name>",
}

pub const unspaced_c = Syntax {
  ..c_preprocessor,
  on: "defined(<name>)&&<name>",
  off: "!defined(<name>)||!<name>",
}

pub const groupless_c = Syntax {
  ..c_preprocessor,
  group: "<guard>",
  all_of: Operator { before: "(", between: " && ", after: ")" },
}
