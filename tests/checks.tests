// Where the checks go, and how they're written. test/example_files.sh runs them.

import variants { ChecksError, Clash, Document, Requirement, Syntax, SyntaxError, c_preprocessor }
import ./languages { python, shell }
import ./platforms { asan_on_windows, needs_debug, not_on_windows, platform_file, pollers_header }

const one_os = "OS must be exactly one of LINUX, MAC, WINDOWS"
const not_allowed = "this configuration is not allowed"

fn checks_of(take document: Document, syntax: Syntax = c_preprocessor) -> Text {
  document.add_checks()
  document.render(syntax)
}

test "the checks go where they're asked for, and leave the other lines as they were" {
  chain = """
    #if defined(OS_LINUX)
    int epoll;
    #elif defined(OS_MAC)
    int kqueue;
    #else
    int iocp;
    #endif

    """

  expect pollers_header(platform_file(), has_checks: false).render(c_preprocessor)
    == "#pragma once\n{chain}"
  expect pollers_header(platform_file(), has_checks: true).render(c_preprocessor)
    == "#pragma once\n{checks_of(platform_file())}{chain}"
}

test "a choice is tested for several values only if the syntax says that it can have them" {
  guard = [
    "(!defined(OS_LINUX) && !defined(OS_MAC) && !defined(OS_WINDOWS))",
    "(defined(OS_LINUX) && (defined(OS_MAC) || defined(OS_WINDOWS)))",
    "(defined(OS_MAC) && defined(OS_WINDOWS))",
  ].join(" || ")

  expect checks_of(platform_file([])) == "#if {guard}\n#error \"{one_os}\"\n#endif\n"
  expect checks_of(platform_file([]), python)
    == "if OS != 'LINUX' and OS != 'MAC' and OS != 'WINDOWS':\n    raise RuntimeError('{one_os}')\n"
  expect checks_of(platform_file([]), shell) == """
    if [ "$OS" != LINUX ] && [ "$OS" != MAC ] && [ "$OS" != WINDOWS ]; then
      echo '{one_os}' >&2; exit 1
    fi

    """
}

test "flags need no check, but a choice of one value does" {
  expect checks_of(Document.new([:flag("DEBUG"), :flag("ASAN")])) == ""
  expect checks_of(Document.new([:choice("ARCH", ["X86"])]))
    == "#if !defined(ARCH_X86)\n#error \"ARCH must be exactly one of X86\"\n#endif\n"
}

test "a check that could never be the first to apply is left out" {
  on_linux = Requirement {
    condition: :any_of([:off("ASAN"), :on("DEBUG"), :differs("OS", "LINUX")]),
    message: "Linux ASAN needs DEBUG",
  }

  expect errors_in(checks_of(platform_file([needs_debug, not_on_windows, on_linux])))
    == [one_os, "ASAN needs DEBUG", "no ASAN on Windows"]
  expect errors_in(checks_of(platform_file([on_linux, needs_debug, not_on_windows])))
    == [one_os, "Linux ASAN needs DEBUG", "ASAN needs DEBUG", "no ASAN on Windows"]
  expect checks_of(platform_file(allowed: on_linux.condition)) == checks_of(platform_file())
}

fn errors_in(file: Str) -> List<Text> {
  file.lines().filter_map(line => copy (try line.strip_prefix("#error ")).trim_chars(`"`))
}

test "each guard takes it that the earlier checks passed, in any kind of chain" {
  file = Document.new([:flag("DEBUG"), :flag("ASAN"), :flag("LOG")], :on("LOG"), requirements: [
    Requirement { condition: :on("DEBUG"), message: "a" },
    Requirement { condition: :any_of([:off("DEBUG"), :off("ASAN")]), message: "b" },
  ])

  a = "!defined(DEBUG)\n#error \"a\""
  b = "defined(ASAN)\n#error \"b\""
  c = "!defined(LOG)\n#error \"{not_allowed}\""
  expect checks_of(file) == "#if {a}\n#elif {b}\n#elif {c}\n#endif\n"
  expect checks_of(file, Syntax { ..c_preprocessor, otherwise: none }) == checks_of(file)
  expect checks_of(file, Syntax { ..c_preprocessor, else_if: none })
    == "#if {a}\n#else\n#if {b}\n#else\n#if {c}\n#endif\n#endif\n#endif\n"
  expect checks_of(file, Syntax { ..c_preprocessor, else_if: none, otherwise: none })
    == "#if {a}\n#endif\n#if {b}\n#endif\n#if {c}\n#endif\n"
}

test "each line of a stop gets the indent and the newline" {
  stop = "say <message>{each("\n", "\r\n")}quit"
  syntax = Syntax { ..c_preprocessor, stop, indent: "\t", newline: "\r\n" }
  expect checks_of(Document.new([:choice("A", ["X"])]), syntax)
    == "#if !defined(A_X)\r\n\tsay A must be exactly one of X\r\n\tquit\r\n#endif\r\n"
}

test "the checks can't follow a line that only some allowed configurations get" {
  var file = platform_file()
  file.add(:on("DEBUG"), "int log;\nint trace;")
  file.add(:always, "int all;")
  expect file.add_checks() fails :after_guarded_line("int log;")
  expect file.render(c_preprocessor)
    == "#if defined(DEBUG)\nint log;\nint trace;\n#endif\nint all;\n"
}

test "the checks can follow a line that none gets, or that all get" {
  var file = platform_file()
  file.add(asan_on_windows, "int none;")
  file.add(needs_debug.condition, "int all;")
  file.add_checks()
  file.add(:always, "int last;")
  expect file.render(c_preprocessor) == "int all;\n{checks_of(platform_file())}int last;\n"
}

test "asking twice is refused, and leaves the checks where they were" {
  var file = platform_file()
  file.add_checks()
  file.add(:always, "int all;")
  expect file.add_checks() fails :asked_twice
  expect file.render(c_preprocessor) == "{checks_of(platform_file())}int all;\n"
}

test "the checks are refused where a guard would be, unless they're all left out" {
  (syntax, before, after, clash) = each<(Syntax, Str, Str, Clash)>(
    (c_preprocessor, "/* note", "*/", :open_across_directive("/* note")),
    (c_preprocessor, `#define X \`, "1", :continues_into_directive(`#define X \`)),
    (python, "APPS = [", "]", :unfinished_statement("APPS = [")),
    (python, "def f():", "    return 1", :indented_after_directive("    return 1")),
    (python, "if x: f()", "else: g()", :unpaired_directive("else: g()")),
    (shell, "cat <<END", "END", :open_across_directive("cat <<END")),
    (shell, "false &&", "true", :unfinished_statement("false &&")),
  )

  var file = platform_file(), flags = Document.new([:flag("DEBUG")])
  add_checks_between(edit file, before, after)
  add_checks_between(edit flags, before, after)
  expect file.render(syntax) fails Clash(clash)
  expect flags.render(syntax) == "{before}\n{after}\n"
}

fn add_checks_between(edit file: Document, before: Str, after: Str) {
  file.add(:always, before)
  file.add_checks()
  file.add(:always, after)
}

test "only a document that asks for checks needs a stop with a message" {
  (stop, failure) =
    each<(Text?, SyntaxError)>((none, :no_stop), ("#error", :no_message_slot("#error")))
  syntax = Syntax { ..c_preprocessor, stop }
  plain = pollers_header(platform_file(), has_checks: false)
  expect plain.render(syntax) == plain.render(c_preprocessor)
  expect pollers_header(platform_file(), has_checks: true).render(syntax) fails SyntaxError(failure)
  expect checks_of(Document.new([:flag("DEBUG")]), syntax) fails SyntaxError(failure)
}

test "with checks, a message has to suit the syntax, even if its check is left out" {
  (syntax, quote) = each((c_preprocessor, `"`), (python, "'"), (shell, "'"))
  message = each("don't", `say "no"`, `a\b`, "<message> /* (a # <<b &&")
  file = platform_file([Requirement { condition: each(needs_debug.condition, :always), message }])
  expect file.render(syntax) == ""
  if message.contains(quote) or message.contains(`\`) {
    expect checks_of(file, syntax) fails SyntaxError.unwritable_message(message)
  } else {
    expect checks_of(file, syntax) succeeds
  }
}

test "the package's own messages have to suit the syntax too" {
  one_word = Syntax { ..c_preprocessor, messages: :word }
  expect checks_of(platform_file(), one_word) fails SyntaxError.unwritable_message(one_os)
  expect checks_of(Document.new([]), one_word) fails SyntaxError.unwritable_message(not_allowed)
}

test "a stop that would hide the next directive is refused" {
  file = platform_file([Requirement { ..needs_debug, message: "see docs/*" }])
  unquoted = Syntax { ..c_preprocessor, stop: "#error <message>" }
  expect checks_of(file, unquoted) fails Clash.open_across_directive("#error see docs/*")
}

test "a refusal of the checks names what's at fault" {
  expect "{ChecksError.asked_twice}" == "the checks have been asked for already"
  expect "{ChecksError.after_guarded_line("int log;")}"
    == "the checks come too late, as only some configurations get the line int log;"
  expect "{SyntaxError.no_stop}" == "the document asks for checks, and the syntax has no stop"
  expect "{SyntaxError.no_message_slot("#error")}" == `the template "#error" has no <message>`
  expect "{SyntaxError.unwritable_message("don't")}" == "the syntax can't write the message don't"
}
