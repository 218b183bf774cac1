// Lines that set or unset an option, and so would change what the later guards see.

import variants { Condition, Document, Pair, Syntax, c_preprocessor }
import ./custom_syntaxes { apple, for_flag, for_os, from_environment, native_shell, with_pairs }
import ./languages { python, shell }
import ./rendering { debug, line_at_fault, rendered }

test "a line can't turn on an option for the guards after it" {
  expect line_at_fault([(:on("TRACE"), "#define DEBUG 1"), (debug, "int checks;")], c_preprocessor)
    == "#define DEBUG 1"
}

test "C refuses to define or undefine an option's macro, even if no guard follows" {
  line = each(
    "#undef OS_LINUX",
    "# define TRACE",
    "\t#\tdefine\tOS_MAC 1",
    "#define DEBUG(x) x",
    "%:undef DEBUG// why",
    "/**/#/**/define/**/DEBUG",
    "\u{feff}#define DEBUG",
  )

  expect line_at_fault([(:always, line)], c_preprocessor) == line
  expect line_at_fault([(:always, "#define \\\nDEB\\\nUG")], c_preprocessor) == `#define \`
}

test "Python and the shell refuse to assign to an option" {
  (syntax, line) = each(
    (python, "DEBUG = True"),
    (python, "OS='MAC'"),
    (python, "    TRACE\t=  x == 1"),
    (shell, "DEBUG=1"),
    (shell, "  DEBUG="),
    (shell, "DEBUG==1"),
    (shell, "export OS=MAC"),
    (shell, "\texport \t OS=MAC"),
    (shell, "unset TRACE"),
    (shell, "unset  TRACE;ls"),
  )

  expect line_at_fault([(:always, line)], syntax) == line
}

test "an assignment is found after an operator, a bracket or a here-document" {
  (syntax, before) = each((shell, "true &&"), (python, "f(\n)"), (shell, "cat <<END\nEND"))
  expect line_at_fault([(:always, "{before}\nDEBUG=1")], syntax) == "DEBUG=1"
}

test "an assignment is found after a backslash that doesn't continue a shell line" {
  before = each(`echo \\`, `echo \ `)
  expect line_at_fault([(:always, "{before}\nDEBUG=1")], shell) == "DEBUG=1"
}

test "a line that sets no option is written as it's given" {
  (syntax, text) = each(
    (c_preprocessor, "#define DEBUG_LEVEL 2"),
    (c_preprocessor, `#define OS "linux"`),
    (c_preprocessor, "#define X DEBUG"),
    (c_preprocessor, "/* #define DEBUG */"),
    (c_preprocessor, "/*\n#define DEBUG\n*/"),
    (c_preprocessor, "// #define DEBUG\n#define DEBUGé\n#defineDEBUG\n#define OS_BSD"),
    (python, "DEBUG == 1"),
    (python, "f(\nDEBUG=True)"),
    (python, "OS_MAC = 1\n# DEBUG = 1\n'''\nDEBUG = 1\n'''"),
    (shell, "APP_DEBUG=1"),
    (shell, "DEBUG = 1\nexport DEBUG\nunset TRACE_FILE\nexportOS=MAC\nMAC=1"),
    (shell, "make \\\nDEBUG=1\ncat <<END\nDEBUG=1\nEND"),
  )

  expect rendered([(:always, text)], syntax) == "{text}\n"
}

test "a dropped line is never at fault" {
  expect rendered([(:all_of([debug, :off("DEBUG")]), "#define DEBUG")], c_preprocessor) == ""
}

test "what an option's tests read comes from their templates" {
  syntax = Syntax {
    ..c_preprocessor,
    on: "USE_<name>",
    off: "NO_<name>",
    equals: "<name> == <value>",
    differs: "<name> != <value>",
  }

  line = each("#define USE_DEBUG 1", "#undef NO_TRACE", "#define OS MAC")
  expect line_at_fault([(:always, line)], syntax) == line
  expect line_at_fault([(:always, "#define DEBUG\n#define OS_MAC")], syntax) is none
}

test "an option's name needn't be an ASCII word" {
  name = each("Größe", "no-gui")
  var document = Document.new([:flag(name)])
  document.add(:always, "#define {name} 1")
  expect document.render(Syntax { ..c_preprocessor, names: :anything }) fails _
}

const paired_c = with_pairs([apple, for_flag("DEBUG", "!defined(NDEBUG)", "RELEASE > 0")])
const darwin = for_os("MAC", "sys.platform == 'darwin'", "sys.platform != 'darwin'")
const paired_python = with_pairs([darwin], python)

test "a line can't set what a pair reads, or what a test with no pair does" {
  (syntax, line) = each(
    (paired_c, "#define NDEBUG"),
    (paired_c, "#define RELEASE 1"),
    (paired_c, "#undef __APPLE__"),
    (paired_c, "#define OS_LINUX"),
    (paired_c, "#define TRACE"),
    (paired_python, "sys = None"),
    (paired_python, "sys.platform = 'darwin'"),
    (paired_python, "OS = 'LINUX'"),
    (native_shell, "LOG=debug"),
    (native_shell, "unset LOG"),
  )

  expect line_at_fault([(:always, line)], syntax) == line
}

test "a line may set what only the replaced tests would have read" {
  all_paired = with_pairs([darwin, for_os("LINUX", "is_linux", "not is_linux")], python)
  (syntax, text) = each(
    (paired_c, "#define DEBUG 1\n#define OS_MAC 1\n#define NDEBUG_LEVEL 1"),
    (paired_python, "platform = sys.platform\nsys.path = []\nsys.platform == 'darwin'"),
    (all_paired, "OS = 'MAC'"),
    (native_shell, "DEBUG=1"),
  )

  expect rendered([(:always, text)], syntax) == "{text}\n"
}

test "a settings file may set a word of a pair that lists no variables" {
  lines: List<(Condition, Str)> = [
    (:always, "import os"),
    (debug, "DEBUG = True"),
    (:off("DEBUG"), "DEBUG = False"),
    (:always, "print(DEBUG)"),
  ]

  listed = Pair { ..from_environment, variables: [] }
  expect line_at_fault(lines, with_pairs([listed], python)) is none
  expect line_at_fault(lines, with_pairs([from_environment], python)) == "DEBUG = True"
}

test "a line can't set a variable that a pair lists" {
  pair = Pair { ..for_flag("DEBUG", `[ -n "$LOG" ]`, `[ -z "$LOG" ]`), variables: ["LOG"] }
  expect line_at_fault([(:always, "n=1")], with_pairs([pair], shell)) is none
  expect line_at_fault([(:always, "LOG=1")], with_pairs([pair], shell)) == "LOG=1"
}

const words: List<Text> = ["DEBUG", "TRACE", "OS", "sys", "sys.flags", "env['LOG']", "LOG", "x"]

// TRACE and the value LINUX have their usual tests, and a list needn't keep to its pair's words.
test "a line is refused exactly if it sets what some test is said to read" (picks: List<u8>?) {
  variables = picks.map(list => list.first_items(3).map(pick => words[Int(pick) % words.size]))
  pair = Pair { ..for_flag("DEBUG", "sys.flags", "env['LOG']"), variables }
  syntax = with_pairs([pair, Pair { ..darwin, variables: [] }], python)
  counted = (variables else ["sys", "sys.flags", "LOG"]) + ["TRACE", "OS"]
  for word in words {
    expect (line_at_fault([(:always, "{word} = 1")], syntax) is not none) == counted.has(word)
  }
}

test "no line sets a variable that's blank" {
  syntax = with_pairs([Pair { ..apple, variables: [""] }])
  expect line_at_fault([(:always, "#define X")], syntax) is none
}
