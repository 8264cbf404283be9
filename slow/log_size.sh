#!/bin/sh
# Checks the answers and the speed of `log` on a 1 GB log of five million events, with the default
# settings. It takes a few minutes and 5 GB of disk. Run it in an empty folder, with PROGRAM set to
# the built program.
set -eu
events=5000000

expect() {
  [ "$1" = "$2" ] || { echo "expected '$2', but got '$1'"; exit 1; }
}

# Runs the program on the store, with its output in the file out, and sets `ms` to the time it took.
timed() {
  started=$(date +%s%N)
  "$PROGRAM" db "$@" > out
  ms=$((($(date +%s%N) - started) / 1000000))
}

# Prints the position of the event on that line of the whole log.
position_on() {
  sed -n "$1 { s/.*\"position\":\([0-9]*\),.*/\1/p; q; }" whole
}

# Expects the 100 lines of the whole log from line $1 on, within a second, in each direction.
check_seek() {
  tail -n "+$1" whole | head -n 100 > wanted
  timed log --from $(($(position_on $(($1 - 1))) + 1)) --limit 100
  cmp out wanted
  forward_ms=$ms
  timed log --from $(($(position_on $(($1 + 100))) - 1)) --limit 100 --backward
  tac out | cmp - wanted
  echo "100 events from line $1: $forward_ms ms forward, $ms ms backward"
  expect $((forward_ms < 1000 && ms < 1000)) 1
}

# Pages of 1,000 have the same events as one `log`, and each gives the next one's `from`.
check_paging() {
  timed log
  cmp out whole
  whole_ms=$ms
  timed batch < requests
  sed 's/.*"next"://; s/}$//' out | cmp - nexts
  sed 's/^{"events":\[//; s/\],"next":[0-9]*}$//; s/},{/}\n{/g' out | cmp - whole
  echo "the whole log: $whole_ms ms at once, $ms ms in pages"
  expect $((ms <= 2 * whole_ms)) 1
}

check_all() {
  # With 64 MB segments, these lines are in different parts of theirs.
  for line in 2 330000 1000000 2600000 3999999 $((events - 100)); do check_seek "$line"; done
  check_paging
}

"$PROGRAM" db init
awk -v n="$events" 'BEGIN {
  for (i = 0; i < n; i++) {
    printf "{\"op\":\"append\",\"stream\":\"order-%d\",", (i * 7919) % 1000000
    printf "\"expect\":%d,\"events\":[{\"type\":\"step\",\"data\":\"%0140d\"}]}\n", i / 1000000, i
  }
}' | "$PROGRAM" db batch > /dev/null
expect $(($(cat db/files/*.segment | wc -c) >= 1000000000)) 1

# Each event's data is its place in the order of the appends.
"$PROGRAM" db log > whole
expect "$(awk -F '"' '$16 + 1 == NR { right++ } END { print right }' whole)" "$events"
"$PROGRAM" db log --backward | tac | cmp - whole

awk -F '[:,]' 'NR % 1000 == 0 { printf "%d\n", $6 + 1 }' whole > nexts
{ echo 0; sed '$d' nexts; } | sed 's/.*/{"op":"log","from":&,"limit":1000}/' > requests
check_all

# Without the links, every event is on its own in a scavenged segment.
"$PROGRAM" db truncate @order "$events"
"$PROGRAM" db scavenge
check_all
