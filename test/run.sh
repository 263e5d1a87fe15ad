#!/bin/sh
# Tests the output and exit codes of the built program, $PROGRAM. It runs in an empty folder.
set -eu

# Runs a command, saves what it prints in the files out and err, and checks its exit code.
expect_exit() {
  expected_code=$1
  shift
  code=0
  "$@" > out 2> err || code=$?
  if [ "$code" != "$expected_code" ]; then
    echo "$*: expected exit code $expected_code, but got $code: $(cat err)"
    exit 1
  fi
}

expect_text() {
  grep -qF -- "$2" "$1" || { echo "expected '$2' in $1, but got: $(cat "$1")"; exit 1; }
}

printf '# sent_id = a\n# text = Go\n1\tGo\tgo\tVERB\t_\t_\t0\troot\t_\t_\n\n' > good
expect_exit 0 "$PROGRAM" good
expect_text err '1 of 1 sentence passed, 0 mistakes'

echo | cat good - > bad
expect_exit 1 "$PROGRAM" < bad
expect_text err '<stdin>:5: extra blank line'

expect_exit 2 "$PROGRAM" missing
expect_text err 'no such file or folder'

# Trees that can't be written must not look like a success.
expect_exit 101 sh -c '"$0" good > /dev/full' "$PROGRAM"
expect_text err "couldn't write its standard output"

# OUT stays mended even so.
cp bad mended
expect_exit 101 sh -c '"$0" --fix mended mended > /dev/full' "$PROGRAM"
cmp good mended

# --fix keeps a file's mode, follows a link to it, and leaves nothing else behind.
mkdir folder
cp bad folder/private
chmod 600 folder/private
ln -s folder/private link
expect_exit 0 "$PROGRAM" --fix link link
cmp good folder/private
[ -L link ]
[ "$(ls -A folder)" = private ]
[ "$(ls -l folder/private | cut -c 1-10)" = -rw------- ]

expect_exit 0 "$PROGRAM" --fix /dev/null bad
expect_text err '1 of 1 sentence passed, 0 mistakes'

# These can't be replaced whole.
mkfifo pipe
for target in folder pipe /dev/full /dev/stdout; do
  expect_exit 2 "$PROGRAM" --fix "$target" bad
  expect_text err "$target"
done

# A folder can be opened, but not read.
cp bad kept
expect_exit 2 "$PROGRAM" --fix kept folder
cmp bad kept

# With no input named, --fix leaves the rest of a loop's file names unread, and its OUT alone.
printf 'good\nkept\n' | while read -r name; do
  cp "$name" before
  expect_exit 2 "$PROGRAM" --fix "$name"
  cmp before "$name"
  echo "$name"
done > visited
printf 'good\nkept\n' | cmp - visited

expect_exit 0 "$PROGRAM" --help
expect_text out usage
