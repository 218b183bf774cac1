// Lines that read the shell's $?, which a guard's test or a filler would have replaced.

import random
import variants { Condition, Syntax }
import ./languages { shell }
import ./platforms { platform_file }
import ./reader { Node, read_file, terse }
import ./rendering { debug, line_at_fault, rendered, rendered_options }
import ./samples { Configuration, all_configurations }

const release: Condition = :off("DEBUG")

test "a guard can't turn a failure into a success" {
  last = each("exit $?", "# why\n\nexit $?")
  expect line_at_fault([(:always, "false"), (debug, "echo built"), (:always, last)], shell)
    == "exit $?"
  expect line_at_fault([(:always, "false"), (debug, `echo "status $?"`)], shell)
    == `echo "status $?"`
}

test "the checks can't come between a statement and its status" {
  var script = platform_file()
  script.add(:always, "false")
  script.add_checks()
  script.add(:always, "exit $?")
  expect (script.render(shell) catch failure { "{failure}" })
    == "the line exit $? would read a guard's status, and not that of the statement before it"
}

test "the status can be read if no configuration runs a test in between" {
  expect rendered([(debug, "false"), (release, "true"), (:always, "exit $?")], shell)
    == "if [ -n \"$DEBUG\" ]; then\n  false\nelse\n  true\nfi\nexit $?\n"

  text = each("false\necho \"status $?\"", "false || exit $?", "echo '$?' # $?")
  expect rendered([(debug, text)], shell)
    == "if [ -n \"$DEBUG\" ]; then\n  {text.replace("\n", "\n  ")}\nfi\n"
}

test "a guard that ends a branch of the user's is seen after its fi, and not in its else" {
  start: List<(Condition, Str)> = [(:always, "if a; then\nfalse"), (debug, "echo built")]
  end = each("fi\nexit $?", "elif [ $? = 2 ]; then :\nelse\necho $?\nfi\nexit $?")
  expect line_at_fault(start + [(:always, end)], shell) == "exit $?"
}

test "a stop may read the status, since no allowed configuration runs it" {
  var script = platform_file()
  script.add_checks()
  stop = `echo "<message> ($?)"; exit 1`
  expect script.render(Syntax { ..shell, stop }) succeeds
  expect script.render(Syntax { ..shell, stop, else_if: none, otherwise: none }) succeeds
}

// Each reads the status that was left before it, in its only line that has a question mark.
const readers: List<Text> = [
  "exit $?",
  `rc=${?}`,
  `echo "it's '$?'"; ls`,
  `echo ';' "&" \| a#$?`,
  `echo \\$?`,
  `echo "\$$?"`,
  "echo $$$?",
  "echo $(($? + 1))",
  `echo ${rc:-$?}`,
  "if [ $? = 1 ]; then\nls\nfi",
  "echo \"a;\n# $?\"",
  "echo 'a\n' $?",
  "echo >&2 \\\n$?",
  "ls |\n\necho $?",
  "cat >&2 <<END; ls\nit's\n# a; '$?'\nEND",
  "cat <<'A' <<B\nA\n$?\nB",
]

// Each leaves a status of its own, and doesn't read the one before it.
const commands: List<Text> = [
  "false",
  "false; echo $?",
  "sleep 1 & echo $?",
  "false || exit $?",
  `echo '$?' \$? "\$?" $\? $$? "$$?" $ ? # $?`,
  "echo 'a\n$?'",
  "false ||\nexit $?",
  "false; echo \\\n$?",
  "if false; then :\nelif [ $? = 1 ]; then :\nfi",
  "f() \{\nreturn $?\n}",
  "cat <<'A' <<\"B\" <<\\C\n$?\nA\n$?\nB\n$?\nC",
  "cat <<END\n\\$? $$?\nEND",
  "true && cat <<END\n$?\nEND",
  "cat <<A; cat <<B\nA\n$?\nB",
]

const idle_lines: List<Text> = ["", " # $?", `{`, "} # $?", "  done"]

// Runs a file whose lines are indexes of `texts`, and notes those that would read a test's status.
type Run { configuration: Configuration, follows_test: Bool = false, misled: List<Int> = [] }

fn Run.through(edit self, nodes: [Node], texts: [Text]) {
  for node in nodes {
    match node {
      :line(label) => {
        at = label.to_int() else panic("a line is an index")
        if @follows_test and readers.has(texts[at]) { @misled.push(at) }
        if not idle_lines.has(texts[at]) { @follows_test = false }
      }
      :chain(branches) => {
        @follows_test = true
        taken = branches.first_where(branch => branch.accepts(@configuration)) else continue
        @through(taken.body, texts)
      }
    }
  }
}

fn with_branches(syntax: Syntax, has_else_if: Bool, has_otherwise: Bool) -> Syntax {
  Syntax {
    ..syntax,
    else_if: if has_else_if { syntax.else_if } else { none },
    otherwise: if has_otherwise { syntax.otherwise } else { none },
  }
}

fn check_random_script(edit rng: random.Rng) {
  conditions = samples.random_conditions(edit rng, rendered_options)
  texts = conditions.map(_ => {
    kind = [readers, commands, commands, commands, idle_lines][rng.below(5)]
    copy kind[rng.below(kind.size)]
  })

  (has_else_if, has_otherwise) = (rng.below(4) > 0, rng.below(4) > 0)
  labels = List.filled_by(texts.size, at => "{at}")
  outline = List.filled_by(texts.size, at => (conditions[at], labels[at][..]))
  nodes = read_file(rendered(outline, with_branches(terse, has_else_if, has_otherwise)))
  misled = all_configurations(rendered_options).flat_map(configuration => {
    var run = Run { configuration }
    run.through(nodes, texts)
    run.misled
  })

  lines = List.filled_by(texts.size, at => (conditions[at], texts[at][..]))
  expect line_at_fault(lines, with_branches(shell, has_else_if, has_otherwise))
    == misled.min().map(at => texts[at].lines().filter(line => line.has('?')).join(""))
}

test "a script is refused exactly if some configuration would read a test's status" (seed: u32) {
  var rng = random.new(seed)
  for _ in 0..20 { check_random_script(edit rng) }
}
