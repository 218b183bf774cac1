#!/bin/sh
# Gives the demo's header to a real C preprocessor, and its script to a real shell. In every allowed
# configuration, both have to yield the settings that are listed here. In others, both stop.
set -eu

if ! command -v cpp >/dev/null; then
  echo "there's no C preprocessor" >"$SKIP_FILE"
  exit 0
fi

work=$(mktemp -d)
trap 'rm -r "$work"' EXIT
stet run demo/main.stet >"$work/output"
awk -v work="$work" '/^==> / { file = work "/" $2; next } { print > file }' "$work/output"

# configure OS FLAGS
configure() {
  defines="-DOS_$1"
  variables="OS=$1"
  for flag in $2; do
    defines="$defines -D$flag"
    variables="$variables $flag=1"
  done
}

# check OS FLAGS SETTINGS
check() {
  expected=$(printf 'APP_%s\n' VERSION=3 $3 | sort)
  configure "$1" "$2"
  from_c=$(cpp -Werror -dM $defines "$work/settings.h" | awk '$2 ~ /^APP_/ { print $2 "=" $3 }' | sort)
  from_sh=$(env -i $variables /bin/sh -c '. "$0"; set' "$work/settings.sh" | grep '^APP_' | tr -d "'" | sort)
  if [ "$from_c" != "$expected" ] || [ "$from_sh" != "$expected" ]; then
    printf '%s\n' "$1 $2: expected" "$expected" "but C has" "$from_c" "and sh has" "$from_sh" >&2
    exit 1
  fi
}

check LINUX "" "POLLER=epoll LOG_LEVEL=0"
check LINUX "DEBUG" "POLLER=epoll LOG_LEVEL=2 BACKTRACES=1"
check LINUX "DEBUG ASAN" "POLLER=epoll LOG_LEVEL=2 BACKTRACES=1 RED_ZONE=64"
check MAC "" "POLLER=kqueue LOG_LEVEL=0"
check MAC "DEBUG" "POLLER=kqueue LOG_LEVEL=2 BACKTRACES=1"
check MAC "DEBUG ASAN" "POLLER=kqueue LOG_LEVEL=2 BACKTRACES=1 RED_ZONE=64"
check WINDOWS "" "POLLER=iocp WIDE_PATHS=1 LOG_LEVEL=0"
check WINDOWS "DEBUG" "POLLER=iocp WIDE_PATHS=1 LOG_LEVEL=2"

# stops OS FLAGS MESSAGE
stops() {
  configure "$1" "$2"
  if cpp $defines "$work/settings.h" >/dev/null 2>"$work/from_c" ||
    env -i $variables /bin/sh "$work/settings.sh" 2>"$work/from_sh" ||
    ! grep -q "$3" "$work/from_c" || ! grep -q "$3" "$work/from_sh"; then
    echo "$1 $2: expected C and sh to stop with $3" >&2
    exit 1
  fi
}

stops BSD "" "OS must be exactly one of LINUX, MAC, WINDOWS"
stops LINUX "ASAN" "ASAN needs DEBUG"
stops WINDOWS "DEBUG ASAN" "no ASAN on Windows"
