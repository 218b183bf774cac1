# Notes

## Open questions
None.

## Rules that must always hold
1. In every allowed configuration, I get exactly the lines that I tagged for it, in my order.
2. Every guard that's opened is closed.
3. A guard that's always true where it stands is never written.
4. A line that no allowed configuration gets is never written, and nor is a branch that none takes.
5. Neighbors with equivalent conditions share one guard, and a new chain never starts where the one
   before it could have gone on.
6. A misspelled option, a name or value that the syntax says it can't write, or a syntax that writes
   two tests or two directives alike, is reported and gives me no file.
7. With the lines that my syntax describes, every allowed configuration gets exactly my lines with
   their meaning kept, or I get a refusal that quotes the line at fault, and no file.
8. Describing those lines doesn't change the file of a document that has none of their faults.
9. A file with checks stops exactly when its options aren't an allowed configuration, and first
   gives the first message that applies. If the syntax has an else or an else-if, it gives no other.
10. Take the checks out, and the file is byte for byte the one I get without asking for them.
11. A document with no requirements and no checks gives the same file, whatever its syntax says
    about stopping.
12. A flag or value that has a pair of my own tests is never tested in the usual way.
13. My lines keep the order, nesting and chains that they have without the pairs.
14. A syntax with no pairs gives the same file, or the same refusal, as if pairs didn't exist.
15. A test means the same when it's joined to another as it does alone, within README.md's limits.

For the checks, rules 3 and 4 are judged over every setting that can reach them, allowed or not.
Rule 5 is about my lines: the checks stand outside all their guards, and share no chain with them.

## Other rules
- The options may have at most 65,536 combinations of values (16 flags), unless the caller raises
  `max_configurations`.
- A configuration is allowed if it meets `allowed` and every requirement. Without checks, nothing is
  promised in any other: an else may take it. With them, a preprocessor that reads on after the
  error may still be given such lines.
- A message that's blank, or has an LF or a CR, is refused when the document is made.
- If a document asks for checks, every message has to suit the syntax, even the package's own and
  even if its check is left out. If it doesn't ask, the syntax's stop isn't looked at.
- If the checks come after several lines that only some allowed configurations get, the refusal
  quotes the first.
- If every check is left out, nothing is written, so they may be asked for even inside a string. The
  syntax still needs a stop.
- The checks are accepted inside a section that the user wrote as plain lines, as a guard is. They
  stop nothing if a build skips it.
- A stop may have several lines. They're read like the user's lines under a guard, so one that would
  break a directive, as by leaving a comment open, is refused.
- The checks see only declared names and values. `-DOS_LINUX -DOS_WIN` passes, and a misspelled flag
  is taken to be off.
- Where nesting and chains conflict, a common guard wins, unless it would split a chain that ends in
  an else, such as "A and B", "A and C but not B", and then the rest.
- A syntax's `filler`, such as `pass`, is written in a branch with no statement, and counts as part
  of the directives.
- The package knows only what a `Syntax` describes of its language.
- A guard inside a block comment is refused.
- A chain may take time for each of its branches times its lines.
- Lines are never reordered, or merged because their texts are the same.
- Guards and nesting come from greedy searches, so they aren't always the shortest possible. If a
  search finds nothing shorter than the user's wording, that stays.
- Names and values are case-sensitive, and are written as they're given, with no quoting. One that's
  blank or has a line break is refused, as is a choice with no values.
- Every declared name and value has to suit the syntax's `names` and `values`, even if no guard has
  it. A `reserved` word can't be a name, but can be a value. The C preset reserves only `defined`.
- A document that allows no configuration is refused.
- A text is split at LF or CR LF, and a final line break adds no empty line. An empty text is one
  empty line. A CR with no LF after it is refused. A byte order mark is kept.
- Every line of the file ends with the syntax's newline. Its indent goes before each line and
  directive once for each guard around it, but not before an empty line or inside a string. Nor does
  it go before a continued line, if the syntax has a `close`. The exception is a shell line that's
  continued after a `#` inside a word, such as `$#`, where the indent stays if it splits nothing.
- An operator inside another is always put in the syntax's group. A group that adds nothing is
  refused, unless an operator has both a `before` and an `after`. Those then go around an inner
  operator that lacks its own. But if the two have the same `between`, that would turn one into the
  other, so a document that needs it is refused.
- A test is grouped like a pair's text if its own template has an operator's `between`, even inside
  quotes or brackets. A name or value that fills a slot doesn't count. If the two operators have the
  same `between`, as `all(a, b)` and `any(a, b)` do, it's their `before` that counts.
- If the syntax has a `continuation`, a line that ends with it can't come just before a directive.
- If the syntax has `keywords`, the user's own directives under a guard have to pair up in the same
  branch. Those outside all guards, such as an include guard, aren't checked. They're looked for
  after continued lines are joined and block comments are left out, and never inside a string.
- In the shell, a keyword is a statement's whole first word, so `fi=1` has none. A statement that
  begins with `if` is whole if its last word is `fi`, before any separators and comment. A keyword
  counts nowhere else, so some valid shell is refused under a guard, such as `a | if x; then`.
- A branch with only blank lines and comments is refused if the syntax has no `close` and no
  `filler`.
- If the syntax has no `close`, the first statement after a guard begins or ends can't be indented,
  or begin like an `else_if`, an `otherwise` or one of the `clauses`. So a guard can't cover part of
  a Python function or `try`. Blank lines and comments aren't checked, and may be read as part of
  the section above.
- If the syntax has no `close`, a guarded statement can't have a form feed anywhere in its indent.
- The C preset knows comments, strings, characters and digraphs, but not trigraphs.
- In C, an apostrophe is within a number if the word began with a digit, and a letter, a digit or an
  underscore follows. So `u8'a'` and `1'"'` have characters.
- A raw string in C may have the prefix `L`, `u`, `U` or `u8`.
- A here-document's body begins after the whole of its line, and several on one line follow each
  other. None begins at `<<<`, or inside `((…))` or `${…}`. A shell comment begins only where a word
  could, and not inside those two.
- A guard can't begin, change or end in an unfinished statement, and blank lines and comments finish
  nothing. The refusal quotes the line with the outermost open bracket, or else the last operator or
  decorator. The C preset describes none of those, so a guard may be inside its brackets.
- A statement is refused if it begins by setting or unsetting what a declared option's tests read,
  even if no guard follows, and even inside a function. In C that's `OS_LINUX` and not `OS`. A line
  after the shell's `&&` counts, and one inside Python's brackets doesn't. The shell's `DEBUG = 1`
  sets nothing, and is accepted.
- A line that reads the status is refused after a test even if no statement comes before it. A mark
  counts in the later lines of a statement too, such as a pipeline's or an unquoted here-document's,
  unless one of its own commands has ended before that. `$$?` reads no status, and a stop may read
  it.
- For the status, a line that's only one of `kept_by`, such as `{` or `fi`, is no statement.
- A dropped line is never at fault. An assignment or a directive of several lines is quoted by its
  first.
- A syntax with an empty mark, such as for a comment or a span, is refused. So is one with a form
  of assignment or comparison that has no `<variable>`.
- A pair is refused if it's for a flag or value that isn't declared, if an earlier pair is for the
  same one, or if a text is blank or has an LF or a CR, even if no guard would use it.
- Each text of a pair is read by itself, like a line. A here-document that it opens counts as an
  open string. Open brackets and expansions aren't refused, and templates aren't read in this way.
- Rule 6 compares the pairs' texts and the usual tests that no pair replaces. A template may be left
  out if pairs replace all its tests. Two values can't have each other's pair in reverse.
- A pair's texts are written as they're given. The package doesn't check that they're tests in the
  file's language, or that they're opposites.
- A pair's text may have operators of its own, so inside an operator it's always put in the group.
  If the group adds nothing, it goes between the `before` and `after` of an operator that has both,
  unless the two operators have the same `between`, as `all(a, b)` and `any(a, b)` do.
- A pair with no list of variables is taken to read every word in its texts, even a quoted one, so a
  line that sets one is refused. Of `sys.platform` it reads that and `sys`, but not `platform`. What
  only the replaced tests would read, such as `OS_LINUX`, may be set.
- A listed variable counts just as it's written, so `sys.platform` doesn't bring in `sys`. It
  needn't be in the pair's texts, and a blank one matches no line.
- If any value of a choice has a pair, the checks test that choice for several values, whatever
  `can_have_several_values` says.
