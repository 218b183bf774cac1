import variants { Clash, Condition, Document, Syntax, c_preprocessor }

fn in_c(lines: [(Condition, Str)], syntax: Syntax = c_preprocessor) -> Text {
  var document = Document.new([:flag("A"), :flag("B")])
  for (condition, text) in lines { document.add(condition, text) }
  document.render(syntax)
}

// After a line for A, one of these makes an else, and the other an elif.
const later_branches: List<Condition> = [:off("A"), :all_of([:off("A"), :on("B")])]

test "a continued line can't come before a directive" {
  line = each(`#define X \`, `#define X \ `)
  expect in_c([(:always, line), (:on("A"), "1")]) fails Clash.continues_into_directive(_)
  expect in_c([(:on("A"), line)]) fails Clash.continues_into_directive(_)
  expect in_c([(:on("A"), line), (each(later_branches), "1")]) fails Clash.continues_into_directive(
    _
  )
  expect in_c([(:on("A"), line), (:on("A"), "1")]) == "#if defined(A)\n{line}\n1\n#endif\n"
}

test "an include guard can go around the file" {
  expect in_c([(:always, "#ifndef H"), (:on("A"), "a"), (:always, "#endif")])
    == "#ifndef H\n#if defined(A)\na\n#endif\n#endif\n"
}

test "the user's directives can be under a guard if they pair up there" {
  both: Condition = :all_of([:on("A"), :on("B")])
  expect in_c([(:on("A"), "#ifdef X"), (both, "b"), (:on("A"), "#else\n#endif // X")])
    == "#if defined(A)\n#ifdef X\n#if defined(B)\nb\n#endif\n#else\n#endif // X\n#endif\n"
}

test "a directive that would pair with the package's is refused" {
  line = each(
    "#endif",
    " #  endif // X",
    "#else",
    "#elif X",
    "#elifdef X",
    "#elifndef X",
    "#ifdef X",
    "#ifndef X",
    "#if(X)",
    "#if X #endif",
  )
  expect in_c([(:on("A"), line)]) fails Clash.unpaired_directive(_)
}

test "directives don't pair up across guards" {
  other: Condition = each(Condition.off("A"), :always, :all_of([:on("A"), :on("B")]))
  expect in_c([(:on("A"), "#if X"), (other, "#endif")]) fails Clash.unpaired_directive(_)
}

test "a section of the user's can't be left open at the end of any branch" {
  other = each(later_branches)
  expect in_c([(:on("A"), "#if X"), (other, "b")]) fails Clash.unpaired_directive("#if X")
  expect in_c([(:on("A"), "a"), (other, "#if X")]) fails Clash.unpaired_directive("#if X")
}

test "a line that only resembles a directive is accepted" {
  expect in_c([(:on("A"), each("#iffy", "// #endif", "endif", "#else_", "", "é"))]) succeeds
}

test "a directive is found behind a comment, over several lines and as a digraph" {
  text =
    each("/* x */ #else", "# /* x */ else", "/* x\n*/ #else", "#\\\nelse", "#el\\\nse", "%:else")
  expect in_c([(:on("A"), "a\n{text}\nb")]) fails Clash.unpaired_directive(_)
}

test "a line comment ends a line that was continued" {
  expect in_c([(:on("A"), "#define X \\\n1 // one\n#else")]) fails Clash.unpaired_directive("#else")
}

test "a line is continued even with a space after the mark" {
  text = "#ifdef X\n#define Y \\ \n#endif"
  expect in_c([(:on("A"), text)]) fails Clash.unpaired_directive("#ifdef X")
}

test "a block comment parts the words around it" {
  expect in_c([(:on("A"), "#elif/**/X")]) fails Clash.unpaired_directive("#elif/**/X")
}

test "a line inside a comment, a string or another line is no directive" {
  text = each("/*\n#if is how\n*/", "s = R\"(\n#endif\n)\";", "x /*\n*/ #else", "x \\\n#else")
  expect in_c([(:on("A"), text)]) == "#if defined(A)\n{text}\n#endif\n"
}

test "a directive is found in a syntax that writes its directives as comments" {
  expect in_c([(:on("A"), "#endif")], Syntax {
    ..c_preprocessor,
    comment: "#",
  }) fails Clash.unpaired_directive(_)
}

test "a syntax that gives no keywords or continuation takes any line" {
  syntax = Syntax { ..c_preprocessor, continuation: none, keywords: none }
  expect in_c([(:on("A"), `#endif \`)], syntax) succeeds
}
