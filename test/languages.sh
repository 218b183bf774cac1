#!/bin/sh
# Gives random documents to a real C preprocessor, Python and shell. In every allowed configuration,
# each has to accept the file and run exactly the lines that are tagged for it. Documents
# whose lines are hard to read have to do what their tagged lines do with no guards at all.
set -eu

if ! command -v cpp >/dev/null || ! command -v python3 >/dev/null; then
  echo "there's no C preprocessor, or no Python" >"$SKIP_FILE"
  exit 0
fi

work=$(mktemp -d)
trap 'rm -r "$work"' EXIT
stet build tests/programs.stet --dev -o "$work/programs"
stet build tests/snippets.stet --dev -o "$work/snippets"
"$work/programs" expected >"$work/expected"
test -s "$work/expected"

# check LANGUAGE COMMAND...
check() {
  language=$1
  shift
  "$work/programs" "$language" >"$work/source"
  "$@" "$work/source" >"$work/$language"
  diff "$work/expected" "$work/$language" >&2

  for form in guarded plain; do
    "$work/snippets" "$language" "$form" >"$work/source"
    "$@" "$work/source" >"$work/$form"
  done
  test -s "$work/plain"
  diff "$work/plain" "$work/guarded" >&2
}

# The preprocessor keeps a line's indent, which means nothing in C.
preprocess() {
  cpp -Werror -P "$1" >"$work/indented"
  sed 's/^ *//' "$work/indented"
}

check c preprocess
check python python3
check shell /bin/sh
