#!/bin/sh
# Checks that a scavenge doesn't slow a batch's reads, and that two batches are about as fast as one.
# It takes a minute or two and 1 GB of disk, or 10 minutes and 11 GB with ORDERS=3000000 and
# SEGMENT_BYTES=67108864. Run it in an empty folder, with PROGRAM set to the built program.
set -eu
orders=${ORDERS:-180000}

# Runs a command, and sets `ms` to the time it took.
timed() {
  started=$(date +%s%N)
  "$@"
  ms=$((($(date +%s%N) - started) / 1000000))
}

# Reads into the file $1. The first pass is to bring the records in from the disk.
time_reads() {
  "$PROGRAM" db batch < reads > /dev/null
  timed "$PROGRAM" db batch < reads > "$1"
}

# Makes 10,000 appends, each after the last one's reply, and hands them in turn to $1 batches.
append_in_turn() {
  for i in $(seq 10000); do
    printf '{"op":"append","stream":"new-%d-%d","expect":0,"events":[{"type":"a","data":"b"}]}\n' \
      "$1" "$i" >&$((3 + i % $1))
    read -r reply <&$((5 + i % $1))
    case $reply in *'"version":1,'*) ;; *) echo "$reply"; exit 1 ;; esac
  done
}

"$PROGRAM" db init --segment-bytes "${SEGMENT_BYTES:-4000000}"
awk -v n="$orders" 'BEGIN {
  for (i = 0; i < 10 * n; i++) {
    printf "{\"op\":\"append\",\"stream\":\"order-%d\",\"expect\":%d,", i % n, i / n
    printf "\"events\":[{\"type\":\"placed\",\"data\":\"%250s\"}]}\n", ""
  }
  for (i = 0; i < n; i += 2) printf "{\"op\":\"truncate\",\"stream\":\"order-%d\",\"through\":10}\n", i
}' | "$PROGRAM" db batch > /dev/null

seq 1 2 $((orders - 1)) | shuf -n 10000 | sed 's/.*/{"op":"read","stream":"order-&"}/' > reads
time_reads before
before_ms=$ms
"$PROGRAM" db scavenge
time_reads after
cmp before after
echo "10,000 reads: $before_ms ms before a scavenge, $ms ms after"
[ "$ms" -le $((3 * before_ms)) ]

mkfifo requests1 requests2 replies1 replies2
"$PROGRAM" db batch < requests1 > replies1 &
"$PROGRAM" db batch < requests2 > replies2 &
exec 3> requests1 4> requests2 5< replies1 6< replies2
timed append_in_turn 1
one_ms=$ms
timed append_in_turn 2
exec 3>&- 4>&-
wait
echo "10,000 appends: $one_ms ms through one batch, $ms ms through two"
[ "$ms" -le $((2 * one_ms)) ]
"$PROGRAM" db verify
