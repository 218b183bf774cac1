#!/bin/sh
# Gives random documents to a real C preprocessor, Python and shell. In every allowed configuration,
# each has to accept the file and run exactly the lines that are tagged for it.
set -eu

if ! command -v cpp >/dev/null || ! command -v python3 >/dev/null; then
  echo "there's no C preprocessor, or no Python" >"$SKIP_FILE"
  exit 0
fi

work=$(mktemp -d)
trap 'rm -r "$work"' EXIT
stet build tests/programs.stet --dev -o "$work/programs"
"$work/programs" expected >"$work/expected"
test -s "$work/expected"

# check LANGUAGE COMMAND...
check() {
  language=$1
  shift
  "$work/programs" "$language" >"$work/source"
  "$@" "$work/source" >"$work/$language"
  diff "$work/expected" "$work/$language" >&2
}

check c cpp -Werror -P
check python python3
check shell /bin/sh
