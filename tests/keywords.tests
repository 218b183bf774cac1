// The user's own if, elif, else and fi in the shell.

import ./languages { shell }
import ./rendering { debug, line_at_fault }

test "a shell else can't become its guard's own" {
  (start, middle) = ("if true; then\necho a", "echo b\nelse\necho c")
  expect line_at_fault([(:always, start), (debug, middle), (:always, "fi")], shell) == "else"
  expect line_at_fault([(debug, start), (debug, middle), (debug, "fi")], shell) is none
}

test "a shell keyword with no partner under its guard is refused" {
  line = each("if x; then", "if(x)", "  elif x; then", "else y; fi", "fi", "fi;", "fi>log # x")
  expect line_at_fault([(debug, "{each("", "true &&\n")}{line}")], shell) == line
}

test "a statement that begins with if and ends with fi is whole" {
  text = each(
    "if x; then y; fi",
    "if x; then y;fi; # done",
    "if [ $# = 0 ]; then y; fi",
    "if x; then \\\ny; fi",
    "if x; then echo '\n'; fi",
    "if x; then cat <<END; fi\na\nEND",
  )

  expect line_at_fault([(debug, text)], shell) is none
  expect line_at_fault([(debug, "{text}\nelse")], shell) == "else"
}

test "a statement isn't whole if it only seems to end with fi" {
  line = "if x; then {each("# fi", "echo wifi", "ping a.fi", "echo $fi", "echo 'a fi'", `a\ fi`)}"
  expect line_at_fault([(debug, line)], shell) == line
  expect line_at_fault([(debug, "{line}\nelif y; then z\nelse z\nfi")], shell) is none
}

test "a word that only begins like a shell keyword is accepted" {
  text = each("fi=1", "if-up", "else.sh", "find", "# else", "cat <<fi\nelse\nfi", "echo \\\nfi")
  expect line_at_fault([(debug, text)], shell) is none
}
