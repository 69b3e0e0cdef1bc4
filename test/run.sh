#!/bin/sh
# Tests the output and exit codes of the built program, $PROGRAM. It runs in an empty folder.
set -eu

# Runs a command, saves what it prints in the files out and err, and checks its exit code.
expect_exit() {
  expected_code=$1
  shift
  code=0
  "$@" > out 2> err || code=$?
  if [ "$code" != "$expected_code" ]; then
    echo "$*: expected exit code $expected_code, but got $code: $(cat err)"
    exit 1
  fi
}

expect_text() {
  grep -qF -- "$2" "$1" || { echo "expected '$2' in $1, but got: $(cat "$1")"; exit 1; }
}

printf 'slots 2\nhalf-life 1h\ndivision news 1\ntitle daily 1\n' > shares

# A group can share the folder, whatever the umask of whoever sets it up.
mkdir f
chmod 2770 f
(umask 077; expect_exit 0 "$PROGRAM" agree f shares)
test "$(stat -c %a f/slots f/slots/2 f/ledger.json | tr '\n' ' ')" = '2770 660 660 '

# An export has the caller's streams, descriptors and variables, and its exact arguments.
echo in | PAGE=7 "$PROGRAM" run f daily -- sh -c 'cat; echo "$PAGE $1" >&4' sh "$(printf '\377 -x')" \
  > out 4> extra
test "$(cat out)" = in
printf '7 \377 -x\n' | cmp - extra

# The slot's lock doesn't take the place of a descriptor 3 that the caller has.
expect_exit 0 "$PROGRAM" run f daily -- cat /dev/fd/3 3< shares
cmp shares out

# Otherwise descriptor 3 is the slot's lock, and mustn't swallow output.
expect_exit 1 "$PROGRAM" run f daily -- sh -c 'echo lost >&3 || exit 1' 3<&-

expect_exit 9 "$PROGRAM" run f daily -- sh -c 'exit 9'
expect_exit 137 "$PROGRAM" run f daily -- sh -c 'kill -9 $$'
expect_exit 127 "$PROGRAM" run f daily -- no-such-program
expect_exit 126 "$PROGRAM" run f daily -- ./shares
expect_exit 125 "$PROGRAM" run f annual -- true
expect_exit 2 "$PROGRAM" run f daily
test -z "$(ls f/waiting)"

expect_exit 1 "$PROGRAM" agree f missing
expect_text err 'no such file or folder'

expect_exit 0 "$PROGRAM" --help
expect_text out usage
