// The user's own tests for a flag or a value.

import variants { Condition, Document, Operator, Pair, Syntax, SyntaxError, c_preprocessor }
import ./custom_syntaxes {
  apple, for_flag, for_os, native_c, native_python, native_shell, with_pairs,
}
import ./languages { Language, python, shell }
import ./platforms { needs_debug, platform_file, pollers_header }
import ./rendering { directive_for }

const linux: Condition = :equals("OS", "LINUX")
const mac: Condition = :equals("OS", "MAC")
const windows: Condition = :equals("OS", "WINDOWS")

// The sentence that refuses a document with no lines.
fn refusal(syntax: Syntax) -> Text? {
  _ = platform_file([]).render(syntax) catch SyntaxError(error) { return "{error}" }
  none
}

test "a pair replaces the tests of its own value, and no other's" {
  file = pollers_header(platform_file([]), has_checks: false)
  rest = "int epoll;\n#elif defined(__APPLE__)\nint kqueue;\n#else\nint iocp;\n#endif\n"
  expect file.render(native_c) == "#pragma once\n#if defined(__linux__)\n{rest}"
  expect file.render(with_pairs([apple])) == "#pragma once\n#if defined(OS_LINUX)\n{rest}"
  expect file.render(c_preprocessor) == """
    #pragma once
    #if defined(OS_LINUX)
    int epoll;
    #elif defined(OS_MAC)
    int kqueue;
    #else
    int iocp;
    #endif

    """
}

test "a pair has a text for each way round" {
  expect directive_for(:any_of([linux, mac]), native_c) == "#if !defined(_WIN32)"
  expect directive_for(:on("DEBUG"), native_c) == "#if !defined(NDEBUG)"
  expect directive_for(:off("DEBUG"), native_c) == "#if defined(NDEBUG)"
  expect directive_for(:on("ASAN"), native_c) == "#if defined(ASAN)"
  expect directive_for(:on("DEBUG"), native_shell) == `if [ "$LOG" = debug ]; then`
}

test "Python can ask which system it's on" {
  var file = platform_file([])
  file.add(:always, "import sys")
  file.add(windows, "SEP = ';'")
  file.add(:any_of([linux, mac]), "SEP = ':'")
  expect file.render(native_python)
    == "import sys\nif sys.platform == 'win32':\n    SEP = ';'\nelse:\n    SEP = ':'\n"
}

test "the checks use the pairs, and their messages use the declared names" {
  text = pollers_header(platform_file([needs_debug]), has_checks: true).render(native_c)
  expect not text.contains("OS_") and not text.contains("defined(DEBUG)")
  expect text.contains(`#error "OS must be exactly one of LINUX, MAC, WINDOWS"`)
}

test "a pair's texts have no slots" {
  slots = "<name> <value> <guard> <message>"
  syntax = with_pairs([for_os("MAC", slots, "not"), for_flag("DEBUG", "on", "!{slots}")])
  expect directive_for(mac, syntax) == "#if {slots}"
  expect directive_for(:off("DEBUG"), syntax) == "#if !{slots}"
}

test "a pair has to be for a declared flag or value" {
  (pair, named) = each(
    (for_flag("DEBUGG", "A", "!A"), "the flag DEBUGG"),
    (for_os("BSD", "A", "!A"), "the value BSD of OS"),
    (for_flag("OS", "A", "!A"), "the flag OS"),
    (Pair { ..apple, subject: :value("DEBUG", "ON") }, "the value ON of DEBUG"),
    (Pair { ..apple, subject: :value("os", "MAC") }, "the value MAC of os"),
  )

  expect refusal(with_pairs(native_c.pairs + [pair]))
    == "the syntax has a pair for {named}, which isn't declared"
}

test "a flag or a value can't have two pairs" {
  second = each(apple, for_os("MAC", "A", "!A"))
  expect refusal(with_pairs(native_c.pairs + [second]))
    == "the syntax has two pairs for the value MAC of OS"
}

test "a pair's text can't be blank or have a line break" {
  bad = each("", " \t", "A\nB", "A\n", "A\rB")
  pair = each(for_flag("ASAN", bad, "!A"), for_flag("ASAN", "A", bad))
  expect refusal(with_pairs(native_c.pairs + [pair]))
    == "the pair for the flag ASAN has a text that's blank or has a line break"
}

const line_comment = "has a comment to the end of the line"
const open_comment = "leaves a comment open"
const open_string = "leaves a string open"
const continued = "ends with a continuation"

test "a pair's text can't take in what's written after it" {
  (syntax, bad, fault) = each(
    (c_preprocessor, "defined(X) /* gcc", open_comment),
    (c_preprocessor, "defined(X) // gcc", line_comment),
    (c_preprocessor, `defined(X) \`, continued),
    (python, "X # c", line_comment),
    (python, "X == 'a", open_string),
    (shell, "true # c", line_comment),
  )

  pair = each(for_flag("DEBUG", bad, "A"), for_flag("DEBUG", "A", bad))
  expect refusal(with_pairs([pair], syntax))
    == "the pair for the flag DEBUG has a text that {fault}"
}

test "a pair's text may have a whole comment, or a mark that begins none" {
  (syntax, text) =
    each((c_preprocessor, "defined(X) /* gcc */"), (python, "X == '#'"), (shell, "[ $# -gt 0 ]"))

  pair = each(for_flag("DEBUG", text, "A"), for_flag("DEBUG", "A", text))
  expect refusal(with_pairs([pair], syntax)) is none
}

fn whole_pieces(language: Language) -> List<Text> {
  match language {
    :c => ["é", "1'000", `'"'`, `"//\""`, "/* // ' */", `R"x()")x"`, "*/", `\ x`]
    :python => ["é", "'#'", `"'\\"`, "''''#'''", `"""a"b"""`, "//"]
    :shell => ["é", "$#", `${#x}`, `'\'`, `"\" #"`, `\#`, `\'`, `\\`, `\ `, "$((1<<2))", "<<<a"]
  }
}

fn overruns(language: Language) -> List<(Text, Text)> {
  match language {
    :c => [
      ("// /* */", line_comment),
      ("/*/", open_comment),
      (`"a\"`, open_string),
      (`'a\`, open_string),
      (`R"x()"`, open_string),
      (`\ `, continued),
    ]
    :python => [
      ("#'a'", line_comment),
      (`"`, open_string),
      ("'''a'", open_string),
      (`\`, continued),
    ]
    :shell => [
      (";#", line_comment),
      ("'", open_string),
      (`"\"`, open_string),
      ("<<END", open_string),
      (`\\\`, continued),
    ]
  }
}

test "a pair is refused exactly if its text doesn't end in plain code" (picks: List<u8>) {
  language = each(Language.all)
  pieces = whole_pieces(language)
  whole = "x" + picks.map(pick => " {pieces[Int(pick) % pieces.size]}").join("")
  expect refusal(with_pairs([for_os("MAC", whole, "A")], language.syntax())) is none

  // What one text leaves open mustn't change how the next is read.
  earlier = for_flag("DEBUG", "B", `(( ${`)
  for (end, fault) in overruns(language) {
    expect refusal(with_pairs([earlier, for_os("MAC", "A", "{whole} {end}")], language.syntax()))
      == "the pair for the value MAC of OS has a text that {fault}"
  }
}

test "a name or a value has to suit the syntax even if it has a pair" {
  expect Document.new([:flag("no-gui")])
    .render(with_pairs([for_flag("no-gui", "A", "!A")])) fails SyntaxError(
      :unwritable_name("no-gui")
    )
  expect Document.new([:choice("OS", ["OS/2"])])
    .render(with_pairs([for_os("OS/2", "A", "!A")])) fails SyntaxError(
      :unwritable_value("OS", "OS/2")
    )
}

test "a pair's text can't be that of another test" {
  text = each("!A", "defined(__APPLE__)", "defined(DEBUG)")
  expect refusal(with_pairs([apple, for_flag("ASAN", text, "!A")]))
    == "the syntax writes two different tests as {text}"
}

test "two values can't have each other's pair in reverse" {
  mirrored = with_pairs([for_os("MAC", "A", "!A"), for_os("LINUX", "!A", "A")])
  file = Document.new([:choice("OS", ["LINUX", "MAC"])])
  expect file.render(mirrored) fails SyntaxError(:ambiguous_test("A"))
}

test "the tests that a pair replaces needn't be distinct, or have a template" {
  reversed = with_pairs([for_flag("DEBUG", "!defined(DEBUG)", "defined(DEBUG)")])
  expect directive_for(:on("DEBUG"), reversed) == "#if !defined(DEBUG)"
  expect refusal(Syntax { ..native_c, equals: "", differs: "" }) is none
  expect refusal(Syntax { ..native_c, on: "", off: "" })
    == "the syntax lacks a template to test the option ASAN"
}

const either = for_flag("DEBUG", "A || B", "!A && !B")
const debug_and_asan: Condition = :all_of([:on("DEBUG"), :on("ASAN")])

test "a pair's text is grouped inside an operator" {
  syntax = with_pairs([either])
  expect directive_for(:on("DEBUG"), syntax) == "#if A || B"
  expect directive_for(debug_and_asan, syntax) == "#if (A || B) && defined(ASAN)"
  expect directive_for(:none_of([debug_and_asan]), syntax) == "#if (!A && !B) || !defined(ASAN)"
}

test "with no group, an operator's own brackets keep a pair's text together" {
  bare = Syntax { ..with_pairs([either]), group: "<guard>" }
  any_of = Operator { before: "(", between: " || ", after: ")" }
  all_of = Operator { ..any_of, between: " && " }
  expect directive_for(debug_and_asan, Syntax { ..bare, any_of }) == "#if (A || B) && defined(ASAN)"
  expect directive_for(debug_and_asan, Syntax { ..bare, all_of })
    == "#if ((A || B) && defined(ASAN))"
}

test "prefix operators need nothing around a pair's text" {
  syntax = Syntax {
    ..with_pairs([for_flag("DEBUG", "any(a, b)", "not(any(a, b))")]),
    all_of: Operator { before: "all(", between: ", ", after: ")" },
    any_of: Operator { before: "any(", between: ", ", after: ")" },
    group: "<guard>",
  }

  expect directive_for(debug_and_asan, syntax) == "#if all(any(a, b), defined(ASAN))"
}

test "a choice with a pair is checked for several values, and another choice is as it was" {
  var file = Document.new([:choice("OS", ["LINUX", "MAC"]), :choice("BITS", ["32", "64"])])
  file.add_checks()
  expect file.render(with_pairs([for_os("MAC", "is_mac", "not is_mac")], python)) == """
    if (OS != 'LINUX' and (not is_mac)) or (OS == 'LINUX' and (is_mac)):
        raise RuntimeError('OS must be exactly one of LINUX, MAC')
    elif BITS != '32' and BITS != '64':
        raise RuntimeError('BITS must be exactly one of 32, 64')

    """
}
