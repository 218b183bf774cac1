# Notes

## Open questions
None.

## Rules that must always hold
1. In every allowed configuration, I get exactly the lines that I tagged for it, in my order. A
   syntax's `filler` counts as part of the directives.
2. Every guard that's opened is closed.
3. A guard that's always true where it stands is never written.
4. A line that no allowed configuration gets is never written, and nor is a branch that none takes.
5. Neighbors with equivalent conditions share one guard, and a new chain never starts where the one
   before it could have gone on.
6. A misspelled option, a name or value that the syntax says it can't write, or a syntax that writes
   two tests or two directives alike, is reported and gives me no file.
7. With the lines that my syntax describes, my lines keep their meaning in every allowed
   configuration, or I get a refusal that quotes the line at fault, and no file.
8. A file with checks stops exactly when its options aren't an allowed configuration, and first
   gives the first message that applies. If the syntax has an else or an else-if, it gives no other.
9. Take the checks out, and the file is byte for byte the one I get without asking for them.
10. A flag or value that has a pair of my own tests is never tested in the usual way, and my lines
    keep the order, nesting and chains that they have without the pairs.
11. A test means the same when it's joined to another as it does alone, within README.md's limits.

For the checks, rules 3 and 4 are judged over every setting that can reach them, allowed or not.
Rule 5 is about my lines: the checks stand outside all their guards, and share no chain with them.

## Other rules
### Names and texts
- Names and values are case-sensitive, and are written as they're given, with no quoting. A
  `reserved` word can be a value. The C preset reserves only `defined`.
- A text is split at LF or CR LF, and a final line break adds no empty line. An empty text is one
  empty line. A byte order mark is kept.

### The file
- Guards and nesting come from greedy searches, so they aren't always the shortest possible. If a
  search finds nothing shorter than the user's wording, that stays. Where nesting and chains
  conflict, a common guard wins, unless it would split a chain that ends in an else, such as "A and
  B", "A and C but not B", and then the rest.
- Every line ends with the syntax's newline. Its indent goes before each line and directive once for
  each guard around it, but not before an empty line or inside a string. Nor does it go before a
  continued line, if the syntax has a `close`. The exception is a shell line that's continued after
  a `#` that begins no comment, as in `$#`, where the indent stays if it splits nothing.
- Inside an operator, the syntax's group goes around another operator, a pair's text, and a test
  whose template has an operator's `between`, even inside quotes or brackets. A name or value that
  fills a slot doesn't count. If the two operators have the same `between`, as `all(a, b)` and
  `any(a, b)` do, it's their `before` that counts.

  A group that adds nothing is refused, unless an operator has both a `before` and an `after`. Those
  then take the group's place around whatever lacks its own. But if the two operators have the same
  `between`, a test is left bare, and a document that needs them around the other operator is
  refused. Only that refusal ignores the spaces around `between`.

### Checks
- If a document asks for checks, even the package's own messages have to suit the syntax. If it
  doesn't ask, the syntax's stop isn't looked at.
- If every check is left out, nothing is written, so they may be asked for even inside a string. The
  syntax still needs a stop.
- A stop may have several lines. They're read like the user's lines under a guard, so one that would
  break a directive, as by leaving a comment open, is refused. But a stop may read the status.
- A preprocessor that reads on after a stop may still be given lines that aren't meant for it.

### Refusing a syntax
- A syntax with an empty mark, such as for a comment or a span, is refused. So is one with a form
  of assignment or comparison that has no `<variable>`.
- Rule 6 compares the pairs' texts and the usual tests that no pair replaces. A template may be left
  out if pairs replace all its tests.
- Each text of a pair is read by itself, like a line. A here-document that it opens counts as an
  open string, and an open expansion isn't refused.

### Refusing a line
- An assignment or a directive of several lines is quoted by its first. An unfinished statement is
  quoted by the line with the outermost open bracket, or else the last operator or decorator. Checks
  that come too late quote the first line that only some allowed configurations get.
- Blank lines and comments finish no statement. The C preset describes no brackets or joiners, so a
  guard may be inside a C expression.
- The user's own directives needn't pair up outside all guards. They're looked for after continued
  lines are joined and block comments are left out, and never inside a string. In the shell, a
  keyword is a statement's whole first word, so `fi=1` has none, and a statement that begins with
  `if` is whole if its last word is `fi`, before any separators and comment.
- If the syntax has no `close`, only the first statement after a directive is checked for an indent
  or a clause. Blank lines and comments may be read as part of the section above. A branch that has
  nothing else is refused, unless there's a `filler`.
- A statement that sets an option is refused even if no guard follows, and even inside a function.
  In C that's `OS_LINUX` and not `OS`. A line after the shell's `&&` counts, and one inside Python's
  brackets doesn't. The shell's `DEBUG = 1` sets nothing, and is accepted.
- Of `sys.platform`, a pair with no list of variables reads that and `sys`, but not `platform`. A
  listed variable counts just as it's written, so it doesn't bring in `sys`. It needn't be in the
  pair's texts, and a blank one matches no line.
- A line that reads the status is refused after a test even if no statement comes before it. A line
  that's only one of `kept_by`, such as `{` or `fi`, is no statement. A mark counts in the later
  lines of a statement too, such as a pipeline's or an unquoted here-document's, unless one of its
  own commands has ended before that. `$$?` reads no status.

### Strings and comments
- The C preset knows comments, strings, characters and digraphs. A raw string may have the prefix
  `L`, `u`, `U` or `u8`. An apostrophe is within a number if the word began with a digit, and a
  letter, a digit or an underscore follows. So `u8'a'` and `1'"'` have characters.
- A here-document's body begins after the whole of its line, and several on one line follow each
  other. None begins at `<<<`, or inside `((…))` or `${…}`. A shell comment begins only where a word
  could, and not inside those two.
