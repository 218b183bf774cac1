# Reviews

## 2027-01-08, of d5ff240
I drove the package from a caller of my own, and ran its files in GCC 12's cpp, Python 3.11, dash
and bash. The syntaxes are the C preset, the README's Python and the demo's shell.

These showed no bug:
- About 16,000 random documents with requirements, checks and pairs, with and without else and
  else-if, in 170,000 builds, allowed or not. Most were Python, and 900 were C or shell. Each build
  got the right lines or the right first message, and pairs never changed the nesting.
- 8,095 files from the system's include folder, 1,068 Python files and 406 shell scripts, each whole
  under one guard. The Python kept its syntax trees. Two of the first group were rightly refused,
  and three scripts by gaps that README.md or NOTES.md names.
- The package's own file inside another, no options, empty operators, CRs and NULs, bad pairs, and
  slots' names in a pair or a message.
- The README's times for 16 flags, 6 flags and a long chain, and 1,500 repeating patterns of
  conditions at 4,000 lines each.

### Bugs, worst first
A line is for every configuration unless it's said to be for some. README.md's list of what the
rules miss has none of 1 to 4.

1. **In the shell, a guard silently turns a failure into a success.** The lines are `false`, then
   `echo built` for DEBUG, then `exit $?`. Without DEBUG, the tagged lines exit with 1, so by rule 7
   the file should too, or be refused. It renders, and exits with 0. Likewise `false`, then
   `echo "status $?"` for DEBUG, prints `status 0` and should print `status 1`. Checks between
   `false` and `exit $?` lose the status too, as does a skipped guard at the end of a script.
2. **In C++, a number such as `5'000` lets a guard into a string or a comment.** The lines are
   `auto q = f(5'000, R"(`, then `hello` for DEBUG, then `)");`. That should be refused, as it is
   with `5000`. It renders, and in every build the string holds `#if defined(DEBUG)`, `hello` and
   `#endif`. A guard is also accepted inside the comment of `int n = 1'000; /* the limit,`. The
   reverse happens too: `int n = 1'000; // don't scan logs/*.txt`, then `int dbg;` for DEBUG, is
   valid, but is refused as a guard inside a comment.
3. **In the shell, `#` straight after `$(…)` or `$((…))` hides the rest of the line.** The lines are
   `false $(echo page)#top &&`, then `echo a` for DEBUG, then `echo b`. NOTES.md says that a comment
   begins only where a word could, so this is a guard after `&&`, and should be refused. It renders,
   and without DEBUG prints `b`, where the tagged lines print nothing. A here-document that's opened
   after such a `#` gets the guard's indent, and never ends.
4. **In C, the line after a `//` comment that ends with a backslash is taken for code.** The lines
   are `// #define OLD \`, `logs/*.txt`, `#define DEBUG`, `/* x */`, and then `int a;` for DEBUG.
   The third sets an option, and should be refused. It renders, and a build without DEBUG gets
   `int a;`. In reverse, `// #define OLD \`, `#endif` and `int a;`, all for DEBUG, are valid, but
   the commented `#endif` is refused as having no partner.
5. **Python accepts a guard that cuts a `try` from its `except` or `finally`.** The lines are `try:`
   with a body and `except ImportError:` with a body, and then `finally:` with a body for DEBUG.
   Each configuration's lines are valid. README.md says that a section can only hold whole
   statements, so this should be refused, as an `else:` is. It renders, and is a SyntaxError in
   every configuration. So is one `try:` for DEBUG and another for the rest, before a shared
   `except`. README.md's "other unfinished statements" gives only shell examples.
6. **A Python file can be nested too deeply to run.** A choice has the values V0 to V100, and for
   each k, one line is for any of Vk to V100, as in "since version k". Each configuration should get
   its lines, or there should be a refusal. The file has 100 levels, and Python stops with "too many
   levels of indentation". With 100 values it runs. A chain for a choice of 3,000 values is a
   RecursionError, while one for 1,000 runs.
7. **An `any_of` with many values of a choice takes minutes.** Bug 6's document, in C, takes 2 s
   with 500 values, 24 s with 1,000 and 223 s with 2,000, for a file of 82 KB with one test in each
   guard. One line for every second value takes 8 s and 530 MB with 8,000 values, and 30 s and
   2.1 GB with 16,000, which is a quarter of the limit. Seconds should do, and README.md names no
   such cost.

### For the owner to decide
README.md or NOTES.md names these gaps. I saw each give a wrong result with no error:
- `DEBUG: bool = True` and `: ${DEBUG:=1}` turn on the DEBUG lines. With the pair
  `'LOG' in os.environ`, so does `os.environ['LOG'] = '1'`.
- A guarded `echo b; else`, inside my own `if`, becomes the guard's else. So a build without DEBUG
  runs the next line, which is tagged for DEBUG.
- With quotes that nest, as in `echo "$(echo "a` and then `b")"`, the guard's indent gets into the
  string. That also happens to quoted text in a here-document inside `"$(…)"`.
- A guard after bash's `|&` takes the pipe, and where it's skipped, the output is lost.
- A pair's text isn't read. `!defined(NDEBUG) /* dbg` swallows my lines up to the next `*/`.

These fail loudly, or no rule covers them:
- A line that has to come first is accepted under a guard or after the checks. A guarded `#!` line
  or Python docstring silently stops being one. A guarded byte order mark, or a
  `from __future__` after the checks, is a SyntaxError in Python. In C, that mark silently stops
  the `#define` after it from being a directive.
- In Python, with checks and a pair for only LINUX, a run on Linux raises NameError unless OS is
  set as well.
- Python reads the flags `µ` (U+00B5) and `μ` (U+03BC) as one name. Both are accepted, and setting
  one gives the lines of both.
- A pair's text that ends with a `//` comment works alone, and breaks once it's joined to a test.
- Under a guard, an `if` on the line after `x || \` has its `fi` refused, as in git-instaweb.
  NOTES.md allows that, but the script already follows README.md's "Begin a line with each keyword".
- After `set -u`, the demo's shell fails at the guard of a flag that's unset.
- NOTES.md's two open questions stand as described. The ticket allows a pair for any value, and its
  list of refusals doesn't have mirrored pairs.

### What's called proved
In a copy, I made three slips together: the stops lost their messages, `render` ignored the pairs,
and every syntax with a pair was refused. All 159 claims were still proved. README.md now says
plainly that those parts are only tested.

## 2027-01-08, of 0ad06e2
This second review is of the same code, and looks where the first didn't: at syntaxes other than its
three, guards that cut real files, how short the guards are, and the gaps that it didn't try. The
first review's seven bugs aren't repeated here.

These showed no bug:
- About 14,000 random documents in a prefix syntax, with and without else and else-if. No guard had
  a test to spare, no else held only a chain where an else-if would do, and no lone `if` was
  followed by another with a factor in common.
- About 940 random documents in GNU make, Perl, Tcl and GNU as, each run in every allowed
  configuration. Perl's syntax had directives of several lines, and CR LF.
- A guard over a random range of lines in the system's headers and Python's library. The 1,668
  headers and 2,817 Python files that rendered kept their meaning, and two more met the first
  review's bug 5. I didn't go through the ranges that were refused.
- The README's three programs, in a new project after `stet add`.
- Lines of 1.6 MB, a macro of 400,000 lines, 16,000 requirements, and a line for each of 16,384
  configurations. Each took under 10 s.

### Bugs, worst first
A line is for every configuration unless it's said to be for some. README.md's list of what the
rules miss has none of these.

1. **A test template with an operator in it gives builds the wrong lines.** Take the C preset with
   `on: "defined(<name>) && <name>"` and `off: "!defined(<name>) || !<name>"`, so that `-DDEBUG=0`
   is off. `int a;` is for DEBUG off and ASAN on. By rule 1, a build with no macros gets nothing,
   as it does when those same texts are given as pairs. The guard is
   `#if !defined(DEBUG) || !DEBUG && defined(ASAN) && ASAN`, and that build gets `int a;`. With the
   requirement "ASAN needs DEBUG", the checks stop that build, though it's allowed (rule 9). In the
   shell, with `on` as `[ "$<name>" = 1 ] || [ "$<name>" = yes ]`, a line for DEBUG and ASAN runs
   with only `ASAN=yes`. Nothing says that a template can't have an operator, and none is refused.
2. **In the shell, an alias has no effect under the guard that defines it.** The lines are
   `alias rm='echo would remove'` and `rm data`, both for DEBUG. In dash, the tagged lines print
   `would remove data` and keep the file, so by rule 7 the rendered one should too, or be refused.
   It renders, and with DEBUG silently deletes `data`. So does bash with `expand_aliases`. Likewise
   `shopt -s extglob` and `echo @(f|g)`, both for DEBUG, are valid bash, but the rendered file is a
   syntax error in every configuration.
3. **In bash, `(#` in a regular expression hides the rest of the line.** The lines are `l=x`, then
   `[[ $l =~ ^(#|$) ]] &&`, then `echo a` for DEBUG, then `echo b`. That's a guard after `&&`, and
   should be refused. It renders, and without DEBUG prints `b`, where the tagged lines print
   nothing. In reverse, `if [[ $l =~ ^(#|$) ]]; then echo skip; fi` for DEBUG is whole by NOTES.md,
   but is refused as having no partner. A `#` inside backticks hides an `&&` too, in dash as well:
   ``x=`echo a # c`; false &&``. These resemble the first review's bug 3, but here the `#` does come
   after a separator or a space.
4. **In the shell, the indent gets into a `${…}` that has a line break.** The lines are
   `: ${MSG:=one`, `two}` and `echo "$MSG"`, all for DEBUG, so no guard splits them. They should
   print `one` and `two`, and the second gets two spaces before it. `y=${x%%` and then `*}`, which
   should keep the first line of x, silently keeps them all. A guard between such lines is accepted
   too, and becomes part of the value.
5. **In C, some continued lines and white space hide a `#define` of an option.** Each of these
   should be refused, as it sets DEBUG before an `int a;` for DEBUG. Each renders, and a build
   without DEBUG gets `int a;`. None has the `//` comment of the first review's bug 4.
   - `char *s = "logs\ ` with a space last, `/*.txt";`, `#define DEBUG` and `/* x */`. Without its
     last two lines this is valid, but is refused as a guard inside a comment.
   - `char *s = "logs\\`, `n/*";`, `#define DEBUG` and `/* x */`.
   - `/* x *\`, `/`, `#define DEBUG` and `/* y */`.
   - `#define DEBUG` after a vertical tab. After a form feed it's rightly refused.
6. **In Python, a line that's only a backslash moves the next statement to another block.** The
   lines are `if False:`, an indented `pass`, an unindented `\` and an indented `print(3)`, all for
   DEBUG. They print nothing, so the file should too, or be refused. With DEBUG, it prints `3`.
7. **One condition that's built from a list of rules takes over a minute.** With 16 flags, each rule
   is an `all_of` of six random tests. Rules take turns to allow, by `any_of([so_far, rule])`, and
   to deny, by `all_of([so_far, none_of([rule])])`. One line with that condition takes 8 s with 100
   rules, 30 s with 200 and 80 s with 300, for a guard of 28 KB. Checks for an `allowed` that lists
   3,000 configurations take about 40 s. Seconds should do, and README.md names no such cost.
   Unlike the first review's bug 7, these have no choice in them.

### For the owner to decide
README.md or NOTES.md names these gaps. I saw each give a wrong result with no error:
- A group that adds nothing is accepted if just one operator is enclosed. With `group: "<guard>"`
  and an `all_of` of `(`, ` && ` and `)`, "DEBUG or ASAN, and MAC" is written as
  `(defined(DEBUG) || defined(ASAN) && defined(OS_MAC))`, and Linux with DEBUG gets the line.
- With the template `cfg.<name>`, the line `cfg.DEBUG = True` is accepted and turns on the DEBUG
  lines, while a harmless `DEBUG = True` is refused. With the pair `cfg.DEBUG`, the first is refused.
- `from logging import DEBUG`, `x = DEBUG = True` and `for OS in …` set an option in Python. So do
  `local DEBUG=1` and `for DEBUG in …` in the shell.
- `if false`, a guarded line, and `then echo yes; fi` print `yes` where the guard is skipped.
- In C, a guard between a macro's name and its `(` leaves the macro unexpanded.
- After bash's `$'it\'s'`, the guard's indent gets into a later string of two lines.

These fail loudly, or no rule covers them:
- In the shell, a guard around one arm of a `case`, one item of an array, or the first line of a
  loop or a function is accepted, and the file is a syntax error in every configuration. Those are
  natural places for a guard.
- A guard changes bash's `$_` and `PIPESTATUS`, as it does `$?`.
- Python's `# coding: latin-1` line silently stops counting if it comes after the checks.
- A Python or shell comment that ends with a backslash is refused before a guard, though it
  continues nothing. So are `DEBUG=1 make`, and a class's own `DEBUG = 1`, which set no option.

## Fixed since
- Of the first review, bugs 1 (for `$?` and `${?}`), 2 and 5, a pair's text that leaves a comment
  open or ends with one, and both of NOTES.md's questions.
- Of the second, bug 1, and the group that adds nothing.

README.md gives the rest as limits.
