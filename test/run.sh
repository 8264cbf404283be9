#!/bin/sh
# Tests the output and exit codes of the built program, $PROGRAM. It runs in an empty folder.
set -eu

# Runs a command, saves what it prints in the files out and err, and checks its exit code.
expect_exit() {
  expected_code=$1
  shift
  code=0
  "$@" > out 2> err || code=$?
  if [ "$code" != "$expected_code" ]; then
    echo "$*: expected exit code $expected_code, but got $code: $(cat err)"
    exit 1
  fi
}

expect_text() {
  grep -qF -- "$2" "$1" || { echo "expected '$2' in $1, but got: $(cat "$1")"; exit 1; }
}

expect_exit 0 "$PROGRAM" db init
expect_exit 0 "$PROGRAM" db append order-1 --expect 0 -e placed tea
expect_exit 1 "$PROGRAM" db append order-1 --expect 0 -e placed jam
expect_text err 'at version 1'
bad=$(printf '\377')
for command in "append order-1 --expect 1 -e paid $bad" "append order-1 --expect 1 -e $bad x" \
    "append $bad --expect 0 -e paid x" "read $bad" "info $bad" "cap $bad 1" "uncap $bad" \
    "truncate $bad 0" "close $bad" "log --type $bad" "log --category $bad"; do
  expect_exit 2 "$PROGRAM" db $command
  expect_text err "isn't UTF-8"
done
expect_exit 0 "$PROGRAM" db read order-1
expect_text out '"data":"tea"'

# Real processes race for one version, and one of them wins.
for writer in 1 2 3 4 5 6 7 8; do
  "$PROGRAM" db append order-1 --expect 1 -e paid "$writer" >> winners 2> /dev/null &
done
wait
[ "$(wc -l < winners)" -eq 1 ]
[ "$("$PROGRAM" db read order-1 | wc -l)" -eq 2 ]

# Output that can't be written is an I/O failure, and a change may have been committed even so.
echo '{"op":"info","stream":"a"}' > request
for command in "append a --expect 0 -e a b" "read a" "info a" "cap a 1" "uncap a" "truncate a 0" \
    "close a" log "log --follow" batch scavenge verify; do
  expect_exit 3 sh -c '"$@" < request > /dev/full' sh "$PROGRAM" db $command
done
expect_exit 0 "$PROGRAM" db info a
expect_text out '"version":1,"count":1,"closed":true'

# A follower's events reach a real pipe while it's still running, and a scavenge doesn't disturb it.
mkfifo pipe
from=$(echo '{"op":"log"}' | "$PROGRAM" db batch | sed 's/.*"next":\([0-9]*\)}$/\1/')
timeout 60 "$PROGRAM" db log --follow --from "$from" --category user --limit 3 > pipe &
follower=$!
exec 3< pipe
for version in 0 1 2; do
  expect_exit 0 "$PROGRAM" db append other-1 --expect "$version" -e skipped x
  expect_exit 0 "$PROGRAM" db append user-1 --expect "$version" -e joined ann
  read -r followed <&3
  expect_exit 0 "$PROGRAM" db read user-1
  [ "$followed" = "$(cat out)" ]
  expect_exit 0 "$PROGRAM" db truncate user-1 $((version + 1))
  expect_exit 0 "$PROGRAM" db scavenge
  expect_text out '"files_left":0'
done
wait "$follower"

# An open batch answers from a backup that's put back, though as much has been written since.
mkfifo requests replies
cp -a db backup
timeout 60 "$PROGRAM" db batch < requests > replies &
batch=$!
exec 4> requests 5< replies
ask() { echo "$1" >&4; read -r reply <&5; echo "$reply" > out; }
ask '{"op":"append","stream":"order-2","expect":0,"events":[{"type":"paid","data":"2.00"}]}'
ask '{"op":"read","stream":"order-2"}'
expect_text out '"data":"2.00"'
rm -r db
cp -a backup db
expect_exit 0 "$PROGRAM" db append order-3 --expect 0 -e paid 3.00
ask '{"op":"read","stream":"order-2"}'
expect_text out '{"events":[]}'
ask '{"op":"read","stream":"order-3"}'
expect_text out '"data":"3.00"'
exec 4>&-
wait "$batch"
expect_exit 0 "$PROGRAM" db verify
