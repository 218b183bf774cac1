# variants

This Stet package is for a generator that has to write one file for several configurations, such as
a C header for three systems. You declare the options, and add each line with the condition under
which it applies. The package puts *guards*, such as `#if defined(DEBUG)`, around the lines. It
drops impossible lines, simplifies the guards, nests those that neighbors have in common, and turns
exclusive neighbors into if and else chains. It comes with the C preprocessor's syntax, and you can
describe another, such as Python's or the shell's.

If you write a shell script, beware that **an alias has no effect under the guard that defines it,**
so the real command runs instead. Read the [limits](#limits) first.

## Your first header
Run these commands in the folder that holds your copy of this package, which is named `variants`
here. They make a new project, and add the package to it.

```sh
stet new generator tool empty
cd generator
stet add ../variants local/variants
```

Replace src/main.stet with this program.

```stet
import local/variants { Condition, Document }

fn main() {
  posix: Condition = :any_of([:equals("OS", "LINUX"), :equals("OS", "MAC")])

  var header = Document.new([:choice("OS", ["LINUX", "MAC", "WINDOWS"]), :flag("DEBUG")])
  header.add(:always, "void start(void);")
  header.add(posix, "typedef int handle;")
  header.add(:all_of([posix, :on("DEBUG")]), "void print_backtrace(void);")
  header.add(:equals("OS", "WINDOWS"), "typedef void *handle;")
  Console.print(header.render(variants.c_preprocessor))
}
```

Run the program, and give its header to a C preprocessor, as a debug build for Linux would.

```sh
stet run > platform.h
cpp -P -DOS_LINUX -DDEBUG platform.h
```

The file platform.h now serves all six configurations.

```c
void start(void);
#if !defined(OS_WINDOWS)
typedef int handle;
#if defined(DEBUG)
void print_backtrace(void);
#endif
#else
typedef void *handle;
#endif
```

The preprocessor prints the lines for the one that you chose.

```c
void start(void);
typedef int handle;
void print_backtrace(void);
```

For a larger example, run `stet run demo/main.stet` in this package's folder.
[That program](demo/main.stet) writes one list of settings as both a header and a shell script.

## What's proved and what's only tested
The proofs go from what you pass to `new` and `add` as far as the *layout*, which is the list of
lines and directives that `render` turns into text. They hold for any options, conditions, texts and
syntax, whenever the calls return. These things are proved of the layout of your lines:
- Each allowed configuration gets exactly the lines that you added for it, in their order.
- Each line that some allowed configuration gets is there once, and no other line is.
- Every chain that's opened is closed, and no branch is outside a chain or after its else.
- Every guard is true in one allowed configuration that reaches it, and false in another. So none is
  always true where it stands. Some allowed configuration reaches each else.
- No directive comes between neighbors that the same allowed configurations get.
- No chain starts right after one that could have taken it as a further branch.
- There's an else or an else-if only if the syntax has one.

If you ask for [checks](#requirements-and-checks), it's proved that a build reaches one of their
stops exactly when it isn't allowed. [The other proofs](#the-other-proofs) has the details of that,
and of what's proved about refusals and syntaxes.

The proofs say which lines a build gets, if each test means what it should and no line changes an
option or breaks a directive. They don't say that a line does the same beside a guard, which in the
shell resets `$?`. These things are only tested:
- The layout is written correctly as text. That covers spelling and grouping the guards, spelling
  the stops, finding strings and comments, indenting, ending the lines and adding fillers.
- A line is refused if it would break a directive or
  [defeat its guard](#lines-that-would-defeat-their-guards).
- `render` accepts a good syntax, stop or message and refuses any other, and each refusal gives the
  right reason.
- Guards are simplified and have no test to spare, common guards are nested, and an else with
  nothing but a chain in it is written as an else-if.
- A check that could never be the first is left out, and no check's guard is always true or has a
  test to spare.
- Your lines keep their nesting and chains if you give
  [your own tests](#your-own-test-for-a-flag-or-a-value).
- The time grows in step with the number of lines.
- A call ends, without a panic. Indexes, sums and the depth of a condition are checked at run time,
  as is that a guard has no empty operator.

## Options and conditions
An option is a `:flag(name)`, which is on or off, or a `:choice(name, values)`, which has exactly
one of its values.

| Condition | It holds |
|-|-|
| `:always` | everywhere |
| `:on(flag)`, `:off(flag)` | if the flag is on, or off |
| `:equals(choice, value)`, `:differs(choice, value)` | if the choice has that value, or another |
| `:all_of([…])`, `:any_of([…])`, `:none_of([…])` | if all, any or none of those conditions do |

If some combinations never happen, say which may: `Document.new(options, allowed: condition)`. The
guards then rely on that, so your lines are only right in the allowed configurations. To stop a
build in any other, ask for [checks](#requirements-and-checks).

The package works through every combination of the options' values, so it suits a small set of
options. The limit is 65,536 combinations (16 flags), unless you pass `max_configurations`.
[Time and memory](#time-and-memory) says what a large document costs.

## Requirements and checks
With no `-DOS_LINUX`, or a misspelled one, an else would quietly give you another system's lines.
`add_checks` puts directives at that point of the file, which stop such a build.

```stet
import local/variants { Document, Requirement }

fn main() {
  var header = Document.new(
    [:choice("OS", ["LINUX", "MAC"]), :flag("DEBUG"), :flag("ASAN")],
    requirements: [
      Requirement { condition: :any_of([:off("ASAN"), :on("DEBUG")]), message: "ASAN needs DEBUG" },
    ],
  )

  header.add(:always, "#pragma once")
  header.add_checks()
  header.add(:equals("OS", "LINUX"), "int epoll;")
  header.add(:equals("OS", "MAC"), "int kqueue;")
  Console.print(header.render(variants.c_preprocessor))
}
```
```c
#pragma once
#if (!defined(OS_LINUX) && !defined(OS_MAC)) || (defined(OS_LINUX) && defined(OS_MAC))
#error "OS must be exactly one of LINUX, MAC"
#elif defined(ASAN) && !defined(DEBUG)
#error "ASAN needs DEBUG"
#endif
#if defined(OS_LINUX)
int epoll;
#else
int kqueue;
#endif
```

A configuration is allowed if it meets `allowed` and every requirement. So requirements drop lines
and shorten guards, whether or not you ask for checks. A message can't be blank or have a line
break.

The checks give the first of these that applies. A syntax with neither else nor else-if may report
later ones too.
1. For each choice that has none of its values or several, `OS must be exactly one of LINUX, MAC`.
2. For each requirement that isn't met, its message.
3. If `allowed` isn't met, `this configuration is not allowed`.

A check that could never be the first to apply is left out, and the rest of the file is the same as
without checks. They see only the names that you declared, so a misspelled flag is just off. In C, a
choice of 1,000 values takes about 11,000 tests, or 300 KB.

- `add_checks` fails if you call it twice, or after a line that only some allowed configurations
  get.
- `render` then fails if the syntax has no `stop` with a `<message>`, or can't write a message, even
  one whose check is left out. It also refuses checks
  [where it would refuse a guard](#lines-that-would-defeat-their-guards).
- Like a guard, the checks may be inside a section that you wrote yourself, such as an include
  guard. They stop nothing if a build skips that section.

## Your own syntax
`c_preprocessor` tests a flag by `defined(DEBUG)` and a choice by `defined(OS_LINUX)`, so compile
with `-DOS_LINUX -DDEBUG`. It refuses an option that wouldn't make a macro's name, so write `x86_64`
and not `x86-64`. For another language, fill in a `Syntax`. This one is for Python:

```stet
const python = variants.Syntax {
  open: "if <guard>:",
  else_if: "elif <guard>:",
  otherwise: "else:",
  close: none,
  on: "<name>",
  off: "not <name>",
  equals: "<name> == '<value>'",
  differs: "<name> != '<value>'",
  names: :identifier,
  values: :without(`'\`),
  reserved: """
    False None True __debug__ and as assert async await break class continue def del elif else
    except finally for from global if import in is lambda nonlocal not or pass raise return try
    while with yield
    """.words()
    .map(word => copy word),
  all_of: variants.Operator { between: " and " },
  any_of: variants.Operator { between: " or " },
  indent: "    ",
  filler: "pass",
  comment: "#",
  continuation: `\`,
  spans: [
    variants.Span { open: "'", close: "'", kind: :short_string },
    variants.Span { open: `"`, close: `"`, kind: :short_string },
    variants.Span { open: "'''", close: "'''", kind: :long_string },
    variants.Span { open: `"""`, close: `"""`, kind: :long_string },
  ],
  escape: `\`,
  brackets: [("(", ")"), ("[", "]"), (`{`, "}")],
  decorator: "@",
  clauses: ["except", "finally"],
  assignments: ["<variable> ="],
  comparisons: ["<variable> =="],
  stop: "raise RuntimeError('<message>')",
  messages: :without(`'\`),
}
```

A section that ends by indentation can only hold whole statements, at the file's top level. So
`render` refuses an indented line, an else or one of the `clauses` where a guard begins or ends.

Leave out `else_if` or `otherwise` if the language lacks it, and the file is laid out without it.
Give a `filler` if the language needs a statement in every branch, as Python and the shell do. It's
added to a branch that has only blank lines and comments.

If a template has either of the syntax's operators, as `defined(<name>) && <name>` does, it's put in
the syntax's `group` whenever it's joined to another test. Spaces don't matter, and an operator such
as `or` counts only as a whole word. Any other operator, such as C's `?:`, is yours to group.

For checks, give a `stop`, and say in `messages` which characters it can't write. The C preset has
`#error "<message>"`, without `"` or `\`. Set `can_have_several_values` if a build can give a choice
two values at once, as it can with the preset's macros.

Give the language's strings and block comments as `spans`, as the C preset does. `render` then
refuses a guard that would be inside one, and keeps its indent out of a string. Without them, a
directive or an indent can silently become part of a string. A syntax that starts from
`..c_preprocessor` has C's spans, digit separator, keywords, assignments and stop, so replace them
if it's for another language.

[src/syntax.stet](src/syntax.stet) describes every field, including those for grouping, prefix
operators, line endings, and refusing a line that would break a directive. The C preset is in
[src/c_preset.stet](src/c_preset.stet).

`new` and `add` fail if a name is unknown or declared twice, and `render` fails if the syntax is
ambiguous, a name doesn't suit it, or a line would break a directive. Each failure prints as a
sentence.

## Your own test for a flag or a value
Your compiler may already say which system it's on. Give the syntax a `Pair` for any flag, or any
one value of a choice, and its two texts replace the usual tests, in your guards and in the checks.
This header needs no `-D` for its system, and takes a build without `NDEBUG` for a debug build.

```stet
import local/variants { Document, Pair, Syntax }

fn for_system(value: Str, macro: Str) -> Pair {
  Pair { subject: :value("OS", value), test: "defined({macro})", opposite: "!defined({macro})" }
}

fn main() {
  native = Syntax {
    ..variants.c_preprocessor,
    pairs: [
      for_system("LINUX", "__linux__"),
      for_system("MAC", "__APPLE__"),
      for_system("WINDOWS", "_WIN32"),
      Pair { subject: :flag("DEBUG"), test: "!defined(NDEBUG)", opposite: "defined(NDEBUG)" },
    ],
  }

  var header = Document.new([:choice("OS", ["LINUX", "MAC", "WINDOWS"]), :flag("DEBUG")])
  header.add(:equals("OS", "LINUX"), "int epoll;")
  header.add(:equals("OS", "MAC"), "int kqueue;")
  header.add(:equals("OS", "WINDOWS"), "int iocp;")
  header.add(:on("DEBUG"), "int trace;")
  Console.print(header.render(native))
}
```
```c
#if defined(__linux__)
int epoll;
#elif defined(__APPLE__)
int kqueue;
#else
int iocp;
#endif
#if !defined(NDEBUG)
int trace;
#endif
```

Any other system gets the else, unless you ask for [checks](#requirements-and-checks).

- The texts have no slots, and are written as you give them. It's up to you that each is a whole
  test in the file's language, and that `opposite` says the opposite.
- A text may have operators of its own, as in `defined(__linux__) || defined(__CYGWIN__)`. So it's
  put in the syntax's group whenever it's joined to another test.
- A flag or value with no pair is tested as usual, even if other values of its choice have one.
  Conditions and messages use your declared names and values, which still have to suit the syntax.
- If a value has a pair, the checks test its choice for several values, even without
  `can_have_several_values`. In Python, `sys.platform == 'win32'` and `OS == 'MAC'` can both hold.
- A line is [refused](#lines-that-would-defeat-their-guards) if it sets what a pair reads. List that
  in the pair, as in `variables: ["LOG"]`, and only those count, even if the list is empty. With no
  list, every word of its texts counts, so `[ "$LOG" = debug ]` rules out `debug=1` too. A line may
  set what only the replaced tests would read, such as `OS_LINUX` here.
- `render` fails if a pair is for a flag or value that isn't declared, if two are for the same one,
  or if a text is blank, has a line break or is the same as another test. That's so even if no guard
  would use it. So to tell just two systems apart by one macro, use a flag and not a choice.
- It fails likewise if a text has a comment to the end of the line, leaves a string or a comment
  open, or ends with a continuation, as your syntax describes those. Your templates aren't checked
  for that, and nor is a text for open brackets.

## Lines that would defeat their guards
`render` refuses these, and quotes the line at fault. A line that no allowed configuration gets is
never at fault. The C preset, the Python above and the demo's shell each describe what they need.

| What's refused | For example | What describes it |
|-|-|-|
| A statement that begins by setting or unsetting what an option's tests read | `#define DEBUG`, `OS = 'MAC'`, `unset DEBUG` | `assignments`, `comparisons` |
| A guard inside a string, a here-document or a block comment | after `R"sql(` or `cat <<'END'` | `spans`, `digit_separator`, `here_documents`, `separators`, `expansions` |
| A guard in an unfinished statement | after `false &&`, `APPS = [` or `@trace` | `continuation`, `joiners`, `brackets`, `decorator` |
| A guard that cuts a statement from a later clause | before `except OSError:` or `finally:` | `close: none`, `clauses` |
| A directive of yours under a guard, with no partner in that branch | `#else`, or the shell's `fi` | `keywords` |
| A line that reads the status, if some allowed configuration would run a guard's test or a filler between your previous statement and it | `exit $?` after a guard with no else | `status` |
| A guarded statement with a form feed in its indent | | `close: none` |

## Limits
**In the shell, an alias has no effect under the guard that defines it,** since the shell reads a
whole `if` before it runs any of it. If `alias rm='echo would remove'` and `rm data` share a guard,
the file really deletes `data`, with no error. Use a function instead. Likewise, a pattern that
needs `shopt -s extglob` is a syntax error under the guard that sets it.

The package knows no more of a language than its `Syntax` says, and its rules are simple. Each case
that they miss below can give a wrong file with no refusal.

### Setting an option
- An assignment is missed if it isn't first in its line, or has a form that the syntax doesn't list.
  In C, those include an `#include` and `#pragma pop_macro`. In Python, they include
  `DEBUG: bool = True`, `DEBUG |= x`, `a, DEBUG = …`, `del DEBUG`, a `for` and an import. In the
  shell, they include `x; DEBUG=1`, `export A=1 DEBUG=1`, `unset -v DEBUG`, `readonly`, `local`,
  `for`, `read`, `eval` and `${DEBUG:=1}`.
- Only the words of a template that have its `<name>` count as what it reads. That misses a value's
  own macro in `<name> == <value>`, and takes `cfg.<name>` to read `DEBUG` and not `cfg.DEBUG`.
- A line may change what a pair reads but leaves out of its `variables`. With no list, that's
  whatever isn't one of its words, such as `os.environ['LOG']`, or what a function or another macro
  reads.

### The shell's status
- Only `$?` and `${?}` count as reading the status. That misses a bare `exit` or `return`, the end
  of a script or a function, a trap, and bash's `PIPESTATUS`. A guard changes `$_` too.
- A `$?` is missed after an unquoted `;`, `&` or `|` in its line, even where no command has ended,
  as in `echo >&2 $?` or `$((rc | $?))`. So is one that a loop comes back to, or that follows a line
  such as `case $1 in`, `;;` or `done <file`, which is taken for a statement.

### Where a guard may go
- A guard is accepted in some unfinished statements, such as between a shell `if x` and its `then`,
  after bash's `|&`, in an open `$(` or array, or between a C macro's name and its `(`. One is also
  accepted around one arm of a shell `case`, or just the first line of a loop or a function.
- A shell keyword is missed if it isn't first in its line, as in `echo a; else`. The line
  `if x; then echo fi` is taken for a whole statement.
- A line that has to come first is accepted under a guard or after the checks. That covers `#!`, a
  byte order mark, and Python's docstring, `# coding` and `from __future__`.

### Strings and comments
- A here-document inside double quotes, as in `"$(cat <<END`, is read as part of that string. One is
  also misread if its word is on the next line, or its last line of text ends with a backslash.
- Quotes that nest are misread, as in `"$(echo "'")"` or an f-string. So are bash's `$'…'` and C's
  trigraphs.
- A shell `#` hides the rest of its line even straight after `$(…)` or `$((…))`, inside backticks,
  or in a regular expression's `(#`.
- A guard or its indent can get into a shell `${…}` that has a line break.
- C is misread where a backslash continues a `//` comment, splits `*/`, a number or a string's
  escape, or has a space after it in a string. That can hide a `#define`, as does a vertical tab
  before one.
- In Python, a guarded line that's only a backslash can move the next statement to another block.

### Tests and names
- A template isn't grouped for an operator that the syntax doesn't have, or checked for comments.
- Python takes some different names for one, such as `µ` (U+00B5) and `μ` (U+03BC).
- Python can't run 100 nested guards, or a chain of a few thousand branches.
- A test of an unset variable fails in Python, and in the shell after `set -u`. If only some values
  of a choice have pairs, the checks still read its usual variable.

### Valid lines that are refused
- Under a guard, a shell `if` is refused if it begins or ends in the middle of a line, even a
  continued one, as in `a | if x; then`, `else y; fi` or `if x; then y; fi >log`. So is a `case`
  pattern such as `fi)`. Begin a new line with each keyword, and quote the pattern.
- Straight after a guard, a function of one line is refused if it reads the status, as in
  `f() { echo $?; }`.
- Just before a guard, a Python or shell comment is refused if it ends with a backslash.
- `DEBUG=1 make` and a Python class's own `DEBUG = 1` are refused, though they set no option.
- A string or a comment that's [misread](#strings-and-comments) can get a valid line refused too.

### Time and memory
With 16 flags, 10,000 lines with unrelated conditions of a few tests each take about 5 seconds. With
6 flags, 100,000 such lines take about 2. Each further flag doubles the time and the memory. A chain
can take time for each of its branches times its lines, which is about a second for a choice of
1,000 values with 20 lines each.

Large conditions cost more. One that's built from 300 rules over 16 flags takes over a minute, as do
2,000 lines that each list many of a choice's 2,000 values. A line for 8,000 of 16,000 values takes
30 seconds and 2 GB, and checks for an `allowed` that lists 3,000 configurations take 40 seconds.

## The other proofs
Besides [the layout of your lines](#whats-proved-and-whats-only-tested), these things are proved of
the checks:
- A build reaches a stop exactly when it isn't an allowed configuration. That covers a choice with
  no value. It covers one with several if the syntax has `can_have_several_values`, or a pair for
  one of that choice's values.
- The first stop that it reaches is that of the first check that applies. If the syntax has an else
  or an else-if, it reaches no other. That a stop has the check's message in it, and ends the build,
  is only tested.
- The checks close every chain that they open, and use only the branches that the syntax has.
- They stand where you asked for them, with none of the package's directives before them. The rest
  of the layout is what it is without them.

These things are proved of the refusals:
- `new` succeeds exactly when all of these hold:
  - No name, value or message is blank or has a line break.
  - The options have different names, and each choice has values, all different.
  - The combinations are within the limit.
  - `allowed` and the requirements have only declared names, and some configuration meets them all.
- `add` succeeds exactly when the condition has only declared names and the text has no lone
  carriage return. If it fails, it changes nothing.
- `add_checks` succeeds exactly when it hasn't before, and each line so far is for all the allowed
  configurations or for none. If it fails, it changes nothing.

These things are proved of a syntax that the package has found fit for your options:
- Each declared name and value suits its `names` and `values`, and no name is `reserved`. Which
  characters suit them is only tested.
- No two tests are written alike, and no two directives have the same template.
- Each pair is for a different flag or value that's declared, and has no text that's blank or has a
  line break.
- A single test of a flag or value that has a pair is spelled as the right one of its two texts. Any
  other is spelled as it is with no pairs.

It's only tested that a good syntax is found fit, that `render` refuses any other, and that the
file's guards are made of those single tests.

## Working on the package
A change has to pass `stet prove --thorough` and `stet test --thorough --scripts`, and keep the
rules in [NOTES.md](NOTES.md).

[variants.stet](variants.stet) has all that a caller can use. It and src/checked_syntax.stet state
the main claims, in the terms of src/meaning.stet, src/steps.stet and src/builds.stet. `render` goes
through these modules of src/ in turn:
1. layout.stet and checks.stet make the layout.
2. checked_syntax.stet refuses a syntax that doesn't fit the options.
3. reading.stet reads each line, with scanner.stet to find its strings and comments.
4. clashes.stet refuses a line that would defeat its guard.
5. render.stet writes the text, with guards.stet to spell the guards.

There are two folders of tests, because Stet runs them differently. `stet test` runs the .tests
files in a sandbox, both those beside the modules and those in **tests/**, which see the package as
a caller does. With `--scripts`, it also runs each script or program in **test/**, outside the
sandbox, where it can use a real clock, C preprocessor, Python and shell. So helpers go in tests/,
including the programs that only print files for a script.

The tests render random documents with random options, read them back with a separate reader, and
try every allowed configuration. They do that with and without else and else-if, with infix and
prefix operators, and with sections that end by a directive or by indentation. Random documents
also go through a real C preprocessor, Python and shell, some with assignments, form feeds, and
strings, comments and statements that go on for several lines. Each has to be refused, or do just
what its tagged lines do with no guards.

Random checks are read back too, and tried on every way to set their options. A few files with
checks go through the real C preprocessor, Python and shell. Random documents and checks are also
tried with random pairs, whose texts have operators of their own in the real languages. So are
documents whose templates have operators. Random scripts that read `$?` are followed through every
configuration, and have to be refused exactly if one would read a guard's status.
