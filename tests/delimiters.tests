// Strings whose writer chooses their end: here-documents, and C's raw strings.

import variants { Syntax, c_preprocessor }
import ./languages { shell }
import ./rendering { debug, line_at_fault, rendered }

// Under a guard, only the text's first line and the statement after it may get the indent.
fn expect_kept(text: Str) {
  expect rendered([(debug, "{text}\necho b")], shell)
    == "if [ -n \"$DEBUG\" ]; then\n  {text}\n  echo b\nfi\n"
}

test "a here-document gets no indent, however its word is written" {
  first = each(
    "cat <<'END'",
    "cat << END",
    `cat <<-"END"`,
    "[ $# -eq 0 ] && cat <<END",
    `cat <<\END`,
    `cat <<E"N"D|sort # it's`,
    `echo ${#x} ${x%% #*} a#b ''# \ # $((1<<2)); cat <<END`,
  )

  expect_kept("{first}\nno END yet\nEND")
}

test "a here-document ends at the line that's only its word" {
  expect_kept(
    each(
      "cat <<EOF\nan EOF\n EOF\nEOF \n\tEOF\nEOF",
      "cat <<- END\n END\nit's\n\t\tEND",
      "cat <<'THE END'\nTHE\nTHE END",
      "cat <<é-1.txt\né\né-1.txt",
      "cat <<''\na\n",
    )
  )
}

test "here-documents begin after the whole of their line, one after the other" {
  expect_kept(
    each(
      "cat <<A; cat <<B\nB\nA\nA\nB",
      "cat <<END - \\\nEND\na\nEND",
      "cat <<END; echo '\nEND\n'\na\nEND",
      "echo a\\\n#b; cat <<END\na\nEND",
    )
  )
}

test "a guard may follow what only resembles a here-document" {
  line = each(
    "echo $((1<<n))",
    "echo $(( ((1) + (2)) << n ))",
    "((x <<= 1))",
    "echo $((1\n<< n))",
    "cat <<<END",
    "cat <<< END",
    `echo '<<END' "<<END" ${x#<<END}`,
    "echo a;# <<END",
    "echo a\\\\\n# <<END",
  )

  expect line_at_fault([(:always, line), (debug, "echo a")], shell) is none
}

test "a guard inside a string is refused, whatever its delimiter" {
  (syntax, first, last) = each(
    (c_preprocessor, `auto s = R"sql(`, `)sql";`),
    (c_preprocessor, `auto s = u8R"-*-( )" )sql"`, `)-*-";`),
    (c_preprocessor, `auto s = LR"(`, `)";`),
    (shell, "cat <<END", "END"),
  )

  expect line_at_fault([(:always, first), (debug, "hello"), (:always, last)], syntax) == first
}

test "the refusal quotes the line that has the here-document's word" {
  expect line_at_fault([(:always, "cat <<END \\\n| sort\na"), (debug, "b")], shell) == `cat <<END \`
}

test "a raw string gets no indent, and ends at its own delimiter" {
  text = "s = R\"sql(\n)\"\n)sql\";"
  expect rendered([(debug, "{text}\nint x;")], Syntax { ..c_preprocessor, indent: "  " })
    == "#if defined(DEBUG)\n  {text}\n  int x;\n#endif\n"
}

test "a guard may follow what only resembles a raw string" {
  line = each(`puts(R"a b(");`, `puts(DIR"sql(");`, `puts(R"sql");f(`)
  expect line_at_fault([(:always, line), (debug, "x")], c_preprocessor) is none
}
