#!/bin/sh
# Gives each command one file as both its input and its output, in every way that a shell can name
# it. Each run has to be refused, and the same run has to succeed if the output is another file.
. "$(dirname "$0")/helpers.sh"

write_triangle model
"$PROGRAM" pack model packed 2> err
for name in input other; do
  touch $name
  ln $name $name.hard
  ln -s $name $name.soft
done

# Takes the input's contents, and a command line in which $out is the output.
check() {
  cat "$1" > input
  export out=input
  expect_kept "$2" input "$1"

  : > other
  : > other.hard  # A save parts it from `other`.
  if ! out=other sh -c "\"\$PROGRAM\" $2" 2> err; then
    echo "$2: failed for two files: $(cat err)"
    exit 1
  fi
}

for from in input input.hard input.soft '- < input' '- <> input' '/dev/stdin < input'; do
  for to in '$out' '$out.hard' '$out.soft' '- >> $out' '- 1<> $out' '/dev/stdout >> $out'; do
    check model "pack $from $to"
    check packed "unpack $from $to"
  done

  for to in '>> $out' '1<> $out'; do
    check packed "report $from $to"
    check packed "parts $from $to"
  done
done

# A device, such as a terminal, can be both, since writing to it loses nothing. So this run gets as
# far as reading its input.
code=0
"$PROGRAM" pack - - < /dev/null > /dev/null 2> err || code=$?
[ $code = 1 ]
grep -q 'no triangles' err
