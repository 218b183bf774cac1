#!/bin/sh
# Follows README.md's first example as it's written, from a new project to the preprocessor's lines.
set -eu

if ! command -v cpp >/dev/null; then
  echo "there's no C preprocessor" >"$SKIP_FILE"
  exit 0
fi

readme=$PWD/README.md
work=$(mktemp -d)
trap 'rm -rf "$work"' EXIT
mkdir "$work/variants"
cp -r package.stet variants.stet src "$work/variants"
cd "$work"

# block N prints the README's Nth block of code.
block() {
  awk -v wanted="$1" '/^```/ { fences++; next } fences == 2 * wanted - 1' "$readme"
}

# same N FILE
same() {
  if [ "$(block "$1")" != "$(cat "$2")" ]; then
    printf '%s\n' "README.md shows" "$(block "$1")" "but $2 has" "$(cat "$2")" >&2
    exit 1
  fi
}

eval "$(block 1)"
block 2 >src/main.stet
eval "$(block 3)" >output
same 4 platform.h
same 5 output
