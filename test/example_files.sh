#!/bin/sh
# Gives a few fixed files to a real C preprocessor, shell and Python. They have checks, or a user's
# own pairs, templates or grouping.
set -eu

if ! command -v cpp >/dev/null || ! command -v python3 >/dev/null; then
  echo "there's no C preprocessor, or no Python" >"$SKIP_FILE"
  exit 0
fi

work=$(mktemp -d)
trap 'rm -r "$work"' EXIT
stet run tests/example_files.stet >"$work/files"
cd "$work"
awk '/^==> / { file = $2; next } { print > file }' files

# expect STATUS OUTPUT ERRORS COMMAND...
expect() {
  expected="$1|$2|$3"
  shift 3
  status=0
  "$@" >output 2>errors || status=$?
  actual="$status|$(cat output)|$(cat errors)"
  if [ "$actual" != "$expected" ]; then
    printf '%s\n' "$*: expected" "$expected" "but got" "$actual" >&2
    exit 1
  fi
}

# passes OUTPUT COMMAND...
passes() {
  output=$1
  shift
  expect 0 "$output" "" "$@"
}

# stops MESSAGE COMMAND...
stops() {
  message=$1
  shift
  expect 1 "" "$message" "$@"
}

# in_c HEADER MACROS... prints the header's lines, or else the message of each error.
in_c() {
  if cpp -Werror -P -include "$@" /dev/null >lines 2>log; then
    sed '/^ *$/d' lines # The pragma leaves a blank one.
  else
    grep 'error: ' log | sed 's/.*error: #error "\(.*\)"$/\1/' >&2
    return 1
  fi
}

# in_shell VARIABLES...
in_shell() {
  env -i "$@" /bin/sh ready.sh
}

# in_python OS DEBUG ASAN
in_python() {
  python3 -c "
OS, DEBUG, ASAN = '$1', $2, $3
try: exec(open('ready.py').read())
except RuntimeError as error: raise SystemExit(error)"
}

one_os="OS must be exactly one of LINUX, MAC, WINDOWS"
for header in poller.h no_elif.h no_mac_debug.h; do
  passes "int kqueue;" in_c $header -DOS_MAC
  passes "int epoll;" in_c $header -DOS_LINUX -DASAN -DDEBUG
  stops "$one_os" in_c $header
  stops "$one_os" in_c $header -DOS_WIN
  stops "$one_os" in_c $header -DOS_LINUX -DOS_WINDOWS
  stops "$one_os" in_c $header -DOS_LINUX -DOS_MAC -DOS_WINDOWS
  stops "$one_os" in_c $header -DASAN
  stops "ASAN needs DEBUG" in_c $header -DOS_WINDOWS -DASAN
  stops "no ASAN on Windows" in_c $header -DOS_WINDOWS -DASAN -DDEBUG
done
passes "int kqueue;" in_c poller.h -DOS_MAC -DDEBUG
stops "this configuration is not allowed" in_c no_mac_debug.h -DOS_MAC -DDEBUG

passes ready in_shell OS=LINUX
stops "$one_os" in_shell OS=BSD
stops "$one_os" in_shell
stops "no ASAN on Windows" in_shell OS=WINDOWS DEBUG=1 ASAN=1

passes ready in_python MAC True True
stops "$one_os" in_python BSD False True
stops "ASAN needs DEBUG" in_python MAC False True

passes ready in_c one.h -DARCH_X86
stops "ARCH must be exactly one of X86" in_c one.h

one_board="BOARD must be exactly one of $(seq -f 'MODEL_%g,' 0 998 | tr '\n' ' ')MODEL_999"
test "$(wc -c <many.h)" -lt 1000000
passes ready in_c many.h -DBOARD_MODEL_999
stops "$one_board" in_c many.h -DBOARD_MODEL_0 -DBOARD_MODEL_999
stops "$one_board" in_c many.h

passes "int trace;" in_c trace.h -undef -D_WIN32 -DASAN
passes "" in_c trace.h -undef -D_WIN32
passes "" in_c trace.h -undef -D_WIN32 -DASAN -DNDEBUG
passes "" in_c trace.h -undef -D__APPLE__ -DASAN

passes "int kqueue;" in_c native.h -undef -D__APPLE__
stops "$one_os" in_c native.h -undef
stops "$one_os" in_c native.h -undef -DOS_MAC
stops "$one_os" in_c native.h -undef -D__linux__ -D_WIN32
stops "ASAN needs DEBUG" in_c native.h -undef -D_WIN32 -DASAN -DNDEBUG

passes on env -i LOG=debug /bin/sh log.sh
passes "" env -i DEBUG=1 /bin/sh log.sh

# on_platform PLATFORM CODE
on_platform() {
  python3 -c "
import sys
sys.platform = '$1'
try: $2
except RuntimeError as error: raise SystemExit(error)"
}

passes ":" on_platform linux "exec(open('separator.py').read()); print(SEP)"
passes ";" on_platform win32 "exec(open('separator.py').read()); print(SEP)"
passes ready on_platform linux "OS = 'LINUX'; exec(open('native.py').read())"
stops "$one_os" on_platform win32 "OS = 'LINUX'; exec(open('native.py').read())"

passes True env DEBUG=1 python3 settings.py
passes False env -u DEBUG python3 settings.py

for header in nonzero.h unspaced.h; do
  passes "int a;" in_c $header -DASAN
  passes "int a;" in_c $header -DASAN -DDEBUG=0
  passes "" in_c $header
  passes "" in_c $header -DASAN=0
  passes "" in_c $header -DASAN -DDEBUG
  passes ready in_c checked_$header -DOS_MAC
  stops "ASAN needs DEBUG" in_c checked_$header -DOS_MAC -DASAN -DDEBUG=0
done
passes a env -i DEBUG=1 ASAN=yes /bin/sh yes.sh
passes "" env -i ASAN=yes /bin/sh yes.sh

passes "int a;" in_c groupless.h -DOS_MAC -DDEBUG
passes "int a;" in_c groupless.h -DOS_MAC -DASAN
passes "" in_c groupless.h -DOS_MAC
passes "" in_c groupless.h -DOS_LINUX -DDEBUG
