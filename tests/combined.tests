// Documents in which several rules meet. If one has several faults, these say which is reported.

import variants { Condition, Document, Option, Pair, Syntax, c_preprocessor }
import ./custom_syntaxes { for_flag, for_os, groupless_c, nonzero_c, with_pairs }
import ./languages { shell }
import ./platforms { needs_debug, platform_file }
import ./rendering { debug, directive_for }

fn file_or_refusal(lines: [(Condition, Str)], syntax: Syntax) -> Text {
  var document = platform_file([])
  for (condition, text) in lines { document.add(condition, text) }
  document.render(syntax) catch failure { "{failure}" }
}

test "a continuation is reported first, then a comment, a directive and an assignment" {
  lines: List<(Condition, Str)> = [
    (:always, "#define ASAN"),
    (debug, "#else"),
    (:always, "/* a"),
    (debug, "b"),
    (:always, "*/"),
    (debug, `x \`),
  ]

  expect file_or_refusal(lines, c_preprocessor)
    == `a directive would be read as the rest of the line x \`
  expect file_or_refusal(lines[..5], c_preprocessor)
    == "a guard changes inside a string or a comment that goes on from the line /* a"
  expect file_or_refusal(lines[..2], c_preprocessor)
    == "the line #else has no partner under the same guard"
}

test "an unfinished statement is reported first, then an assignment and a lost status" {
  lines: List<(Condition, Str)> = [(debug, "echo $?"), (:always, "ASAN=1"), (debug, "false &&")]
  expect file_or_refusal(lines, shell)
    == "a guard changes inside a statement that goes on from the line false &&"
  expect file_or_refusal(lines[..2], shell) == "the line ASAN=1 sets or unsets an option"
}

test "an undeclared pair is reported first, then an earlier pair's comment and a line" {
  pairs = [for_flag("DEBUG", "X // c", "!X"), for_os("BSD", "B", "!B")]
  expect file_or_refusal([(:always, "#define ASAN")], with_pairs(pairs))
    == "the syntax has a pair for the value BSD of OS, which isn't declared"
  expect file_or_refusal([(:always, "#define ASAN")], with_pairs(pairs[..1]))
    == "the pair for the flag DEBUG has a text that has a comment to the end of the line"
}

const flags: List<Option> = [:flag("DEBUG"), :flag("ASAN")]

test "inside an include guard, a requirement gives a check and shortens a guard" {
  var header = Document.new(flags, requirements: [needs_debug])
  header.add(:always, "#ifndef H")
  header.add_checks()
  header.add(:all_of([:on("ASAN"), debug]), "int a;")
  header.add(:always, "#endif")
  expect header.render(c_preprocessor) == """
    #ifndef H
    #if defined(ASAN) && !defined(DEBUG)
    #error "ASAN needs DEBUG"
    #endif
    #if defined(ASAN)
    int a;
    #endif
    #endif

    """
}

test "checks and guards that aren't written leave the status alone" {
  var script = Document.new(flags)
  script.add(:always, "false")
  script.add_checks()
  script.add(:all_of([debug, :off("DEBUG")]), "echo no")
  script.add(:always, "exit $?")
  expect script.render(shell) == "false\nexit $?\n"
}

const windows = Pair {
  ..for_os("WINDOWS", "_WIN32 || _WIN64", "!_WIN32 && !_WIN64"),
  variables: ["_WIN32"],
}

test "a pair's list of variables is for its own value, and not the choice's others" {
  accepted = each("#define _WIN64 1", "#define OS_WINDOWS")
  expect file_or_refusal([(:always, accepted)], with_pairs([windows])) == "{accepted}\n"

  refused = each("#undef _WIN32", "#define OS_MAC")
  expect file_or_refusal([(:always, refused)], with_pairs([windows]))
    == "the line {refused} sets or unsets an option"
}

test "with no group, a pair and a template both borrow the other operator's brackets" {
  syntax = Syntax { ..groupless_c, pairs: [windows], on: nonzero_c.on }
  expect directive_for(:any_of([:equals("OS", "WINDOWS"), debug]), syntax)
    == "#if (_WIN32 || _WIN64) || (defined(DEBUG) && DEBUG)"
}
