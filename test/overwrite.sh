#!/bin/sh
# Tries the outputs that only a real machine has. A plain file is judged by what it holds, under any
# name, and standard output, pipes and devices aren't judged at all.
. "$(dirname "$0")/helpers.sh"

write_triangle model
"$PROGRAM" pack model packed 2> err
touch out
ln out hard
ln -s out soft
ln -s "$PWD/soft" softer
ln -s /dev/stdout to_stdout
mkfifo pipe

# Takes a command, its input, and a file that holds what it writes.
check() {
  for to in out hard soft softer ././soft 'out >> out' 'soft 1< out'; do
    cat "$2" > out
    expect_kept "$1 $2 $to" out "$2"
    cmp hard "$2"
  done

  for to in - /dev/stdout /dev/fd/1 to_stdout; do
    cat "$2" > out
    "$PROGRAM" "$1" "$2" $to >> out
    cat "$2" "$3" | cmp - out
    "$PROGRAM" "$1" "$2" $to | cmp - "$3"
  done

  timeout 60 cat pipe > piped &
  "$PROGRAM" "$1" "$2" pipe
  wait $!
  cmp piped "$3"
  "$PROGRAM" "$1" "$2" /dev/null
}

check pack model packed
check unpack packed model
