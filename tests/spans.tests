// Strings, comments and continued lines, which go on from one line to the next.

import variants { Clash, Condition, Syntax, c_preprocessor }
import ./languages { python, shell }
import ./rendering { debug, rendered }

const indented_c = Syntax { ..c_preprocessor, indent: "  " }

test "a guard can't begin or end inside a string or a comment" {
  (syntax, start, end) = each(
    (python, "s = '''x", "'''"),
    (shell, `echo "x`, `"`),
    (shell, "cat <<EOF", "EOF"),
    (c_preprocessor, `s = R"(x`, `)";`),
    (c_preprocessor, "/* x", "*/"),
  )

  expect rendered(
    [(:always, start), (debug, "y"), (:always, end)],
    syntax,
  ) fails Clash.open_across_directive(_)
  expect rendered(
    [(debug, start), (:off("DEBUG"), start), (:always, end)],
    syntax,
  ) fails Clash.open_across_directive(_)
}

test "the refusal names the line that the string or the comment goes on from" {
  lines: List<(Condition, Str)> = [(:always, "int x;\nint y; /* y\nis"), (debug, "z")]
  expect rendered(lines, c_preprocessor) fails Clash.open_across_directive("int y; /* y")
}

test "a quote that's never closed ends with its line, if it can't have more" {
  line = each("#error don't", "int n = 1'000;", `// "/*`)
  expect rendered([(debug, line)], c_preprocessor) == "#if defined(DEBUG)\n{line}\n#endif\n"
}

test "a guard's indent doesn't get into a string" {
  expect rendered([(debug, "s = '''x\ny'''\nf(s)")], python)
    == "if DEBUG:\n    s = '''x\ny'''\n    f(s)\n"
  expect rendered([(debug, "cat <<EOF\nx\nEOF\nls")], shell)
    == "if [ -n \"$DEBUG\" ]; then\n  cat <<EOF\nx\nEOF\n  ls\nfi\n"
}

test "a guard's indent doesn't split a word that's continued" {
  expect rendered([(debug, "in\\\nt x;\nint y;")], indented_c)
    == "#if defined(DEBUG)\n  in\\\nt x;\n  int y;\n#endif\n"
}

test "a comment keeps its indent, as does a continued line where indentation ends a section" {
  expect rendered([(debug, "/*\n * x\n */")], indented_c)
    == "#if defined(DEBUG)\n  /*\n   * x\n   */\n#endif\n"
  expect rendered([(debug, "f() # \\\ng()")], Syntax { ..python, comment: none })
    == "if DEBUG:\n    f() # \\\n    g()\n"
}

test "describing the shell's words changes no indent that's harmless" {
  text = each("[ $# = 0 ] && \\\nls", "[ $# = 0 ] &&\\\nls", "echo $#\\\n a", "echo $# \\\\\nls")
  expect rendered([(debug, text)], shell)
    == rendered([(debug, text)], Syntax { ..shell, separators: none })
}

test "an indent doesn't split a word or an operator after $#" {
  text = each("echo $# a\\\nb", "[ $# = 0 ] &\\\n& ls")
  expect rendered([(debug, text)], shell) == "if [ -n \"$DEBUG\" ]; then\n  {text}\nfi\n"
}

test "the README's Python refuses a line that's continued past the end of its guard" {
  expect rendered(
    [(debug, `f(); \`), (:always, "g()")],
    python,
  ) fails Clash.continues_into_directive(_)
}

// Random texts would hardly ever have these marks, or a character of several bytes next to one.
const pieces: List<Text> = [
  "/*",
  "*/",
  "//",
  `"`,
  "'",
  `R"(`,
  `)"`,
  `\`,
  "é",
  "x",
  " ",
  "\n",
  `R"`,
  "(",
  ")",
  "<<",
  "-",
  "#",
  `${`,
  "}",
]

test "lines with no guard are written as they're given, whatever marks they have" (
  picks: List<u8>,
) {
  text = picks.map(pick => pieces[Int(pick) % pieces.size]).join("") + "\n"
  expect rendered([(:always, text)], each(indented_c, python, shell)) == text
}
