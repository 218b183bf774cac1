// Lines that read the shell's $?, which a guard's test or a filler would have replaced.

import variants { Clash, Condition, Syntax }
import ./documents { debug, line_at_fault, rendered }
import ./languages { shell }
import ./sanitizer { sanitized }

const release: Condition = :off("DEBUG")

test "a guard can't turn a failure into a success" {
  last = each("exit $?", "# why\n\nexit $?")
  expect line_at_fault([(:always, "false"), (debug, "echo built"), (:always, last)], shell)
    == "exit $?"
  expect line_at_fault([(:always, "false"), (debug, `echo "status $?"`)], shell)
    == `echo "status $?"`
}

test "the checks can't come between a statement and its status" {
  var script = sanitized()
  script.add(:always, "false")
  script.add_checks()
  script.add(:always, "exit $?")
  expect (script.render(shell) catch failure { "{failure}" })
    == "the line exit $? would read a guard's status, and not that of the statement before it"
}

test "the status can be read if no configuration runs a test in between" {
  expect rendered([(debug, "false"), (release, "true"), (:always, "exit $?")], shell)
    == "if [ -n \"$DEBUG\" ]; then\n  false\nelse\n  true\nfi\nexit $?\n"

  text = each("false\necho \"status $?\"", "false || exit $?", "echo '$?' # $?")
  expect rendered([(debug, text)], shell)
    == "if [ -n \"$DEBUG\" ]; then\n  {text.replace("\n", "\n  ")}\nfi\n"
}

test "a stop may read the status, since no allowed configuration runs it" {
  var script = sanitized()
  script.add_checks()
  stop = `echo "<message> ($?)"; exit 1`
  expect script.render(Syntax { ..shell, stop }) succeeds
  expect script.render(Syntax { ..shell, stop, else_if: none, otherwise: none }) succeeds
}
