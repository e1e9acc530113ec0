#!/bin/sh
# Tests the output and exit codes of the built program, $PROGRAM. What it refuses to overwrite is
# in same_file.sh and overwrite.sh.
. "$(dirname "$0")/helpers.sh"

# Runs a command, saves what it prints in the files out and err, and checks its exit code.
expect_exit() {
  expected_code=$1
  shift
  code=0
  "$@" > out 2> err || code=$?
  if [ "$code" != "$expected_code" ]; then
    echo "$*: expected exit code $expected_code, but got $code: $(cat err)"
    exit 1
  fi
}

expect_text() {
  grep -qF -- "$2" "$1" || { echo "expected '$2' in $1, but got: $(cat "$1")"; exit 1; }
}

write_triangle in.obj
expect_exit 0 "$PROGRAM" pack in.obj packed
expect_exit 0 "$PROGRAM" unpack packed out.obj
diff in.obj out.obj

expect_exit 0 "$PROGRAM" pack - again < in.obj
cmp packed again
"$PROGRAM" pack - - < in.obj 2> err | "$PROGRAM" unpack - - | diff in.obj -

head -c 12 packed > cut
expect_exit 1 "$PROGRAM" unpack cut out.obj
expect_text err 'damaged'
diff in.obj out.obj

# A name needn't be UTF-8, and may look like an option.
name=$(printf -- '-caf\351')
printf 'v 0 0 0\nv 1 0 0\nv 0 1 0\no %s\nf 1 2 3\n' "$name" > named.obj
expect_exit 0 "$PROGRAM" pack named.obj named
expect_exit 0 "$PROGRAM" unpack --part "$name" named -
cmp named.obj out
expect_exit 0 "$PROGRAM" parts named
printf '1 triangle: part %s\n' "$name" | cmp - out

expect_exit 2 "$PROGRAM" pack missing packed
expect_text err 'no such file or folder'

expect_exit 0 "$PROGRAM" --help
expect_text out usage
