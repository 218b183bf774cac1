#!/bin/sh
# The tests use copies of the README's Python and the demo's shell, which have to stay the same.
set -eu

# syntax NAME FILE
syntax() {
  sed -n -e 's/^pub //' -e 's/variants\.//g' -e "/^const $1 = /,/^}/p" "$2"
}

# check NAME FILE
check() {
  original=$(syntax "$1" "$2")
  if [ -z "$original" ] || [ "$original" != "$(syntax "$1" tests/languages.stet)" ]; then
    echo "tests/languages.stet doesn't have the $1 of $2" >&2
    exit 1
  fi
}

check python README.md
check shell demo/main.stet
