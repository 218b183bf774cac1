// Lines of C that would break the directives around them.

import variants { Clash, Condition, Syntax, c_preprocessor }
import ./rendering { debug, rendered }

// After a line for DEBUG, one of these makes an else, and the other an elif.
const later_branches: List<Condition> = [:off("DEBUG"), :all_of([:off("DEBUG"), :on("TRACE")])]

test "a continued line can't come before a directive" {
  line = each(`#define X \`, `#define X \ `)
  expect rendered([(:always, line), (debug, "1")]) fails Clash.continues_into_directive(_)
  expect rendered([(debug, line)]) fails Clash.continues_into_directive(_)
  expect rendered([
    (debug, line),
    (each(later_branches), "1"),
  ]) fails Clash.continues_into_directive(_)
  expect rendered([(debug, line), (debug, "1")]) == "#if defined(DEBUG)\n{line}\n1\n#endif\n"
}

test "an include guard can go around the file" {
  expect rendered([(:always, "#ifndef H"), (debug, "a"), (:always, "#endif")])
    == "#ifndef H\n#if defined(DEBUG)\na\n#endif\n#endif\n"
}

test "the user's directives can be under a guard if they pair up there" {
  both: Condition = :all_of([debug, :on("TRACE")])
  expect rendered([(debug, "#ifdef X"), (both, "b"), (debug, "#else\n#endif // X")])
    == "#if defined(DEBUG)\n#ifdef X\n#if defined(TRACE)\nb\n#endif\n#else\n#endif // X\n#endif\n"
}

test "a directive that would pair with the package's is refused" {
  line = each(
    "#endif",
    " #  endif // X",
    "#else",
    "#elif X",
    "#elifdef X",
    "#elifndef X",
    "#ifdef X",
    "#ifndef X",
    "#if(X)",
    "#if X #endif",
  )
  expect rendered([(debug, line)]) fails Clash.unpaired_directive(_)
}

test "directives don't pair up across guards" {
  other: Condition = each(Condition.off("DEBUG"), :always, :all_of([debug, :on("TRACE")]))
  expect rendered([(debug, "#if X"), (other, "#endif")]) fails Clash.unpaired_directive(_)
}

test "a section of the user's can't be left open at the end of any branch" {
  other = each(later_branches)
  expect rendered([(debug, "#if X"), (other, "b")]) fails Clash.unpaired_directive("#if X")
  expect rendered([(debug, "a"), (other, "#if X")]) fails Clash.unpaired_directive("#if X")
}

test "a line that only resembles a directive is accepted" {
  expect rendered([(debug, each("#iffy", "// #endif", "endif", "#else_", "", "é"))]) succeeds
}

test "a directive is found behind a comment, over several lines and as a digraph" {
  text =
    each("/* x */ #else", "# /* x */ else", "/* x\n*/ #else", "#\\\nelse", "#el\\\nse", "%:else")
  expect rendered([(debug, "a\n{text}\nb")]) fails Clash.unpaired_directive(_)
}

test "a line comment ends a line that was continued" {
  expect rendered([(debug, "#define X \\\n1 // one\n#else")]) fails Clash.unpaired_directive(
    "#else"
  )
}

test "a line is continued even with a space after the mark" {
  text = "#ifdef X\n#define Y \\ \n#endif"
  expect rendered([(debug, text)]) fails Clash.unpaired_directive("#ifdef X")
}

test "a block comment parts the words around it" {
  expect rendered([(debug, "#elif/**/X")]) fails Clash.unpaired_directive("#elif/**/X")
}

test "a line inside a comment, a string or another line is no directive" {
  text = each("/*\n#if is how\n*/", "s = R\"(\n#endif\n)\";", "x /*\n*/ #else", "x \\\n#else")
  expect rendered([(debug, text)]) == "#if defined(DEBUG)\n{text}\n#endif\n"
}

test "a directive is found in a syntax that writes its directives as comments" {
  expect rendered([(debug, "#endif")], Syntax {
    ..c_preprocessor,
    comment: "#",
  }) fails Clash.unpaired_directive(_)
}

test "a syntax that gives no keywords or continuation takes any line" {
  syntax = Syntax { ..c_preprocessor, continuation: none, keywords: none }
  expect rendered([(debug, `#endif \`)], syntax) succeeds
}
