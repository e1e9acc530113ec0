# What the shell scripts in this folder share. They run in an empty folder, with the built program
# in $PROGRAM.
set -eu

write_triangle() {
  printf 'v 0 0 0\nv 1 0 0\nv 0 1 0\nf 1 2 3\n' > "$1"
}

# Takes the arguments and redirections of a run that has to be refused for what it would overwrite,
# then a file that has to be left alone, and then a copy of what that holds.
expect_kept() {
  code=0
  sh -c "\"\$PROGRAM\" $1" 2> err || code=$?
  if [ $code != 2 ] || ! grep -q overwrite err || ! cmp -s "$2" "$3"; then
    echo "$1: wasn't refused: $(cat err)"
    exit 1
  fi
}
