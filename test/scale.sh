#!/bin/sh
# Runs each command of the built program, $PROGRAM, on a store with a million streams, and then on
# a very large event. Set STREAMS to try another even number that 7919 doesn't divide.
set -eu
streams=${STREAMS:-1000000}

expect() {
  [ "$1" = "$2" ] || { echo "expected '$2', but got '$1'"; exit 1; }
}

# Prints an append to every stream, in scattered order, for streams that are at version $1.
appends() {
  awk -v n="$streams" -v version="$1" 'BEGIN {
    for (i = 0; i < n; i++) {
      id = (i * 7919) % n
      printf "{\"op\":\"append\",\"stream\":\"order-%d\",\"expect\":%d,", id, version
      printf "\"events\":[{\"type\":\"step\",\"data\":\"%d/%d\"}]}\n", id, version + 1
    }
  }'
}

"$PROGRAM" db init --segment-bytes 8000000
appends 0 | "$PROGRAM" db batch > replies
expect "$(grep -c '"version":1,' replies)" "$streams"
appends 1 > second
"$PROGRAM" db batch < second > replies
expect "$(grep -c '"version":2,' replies)" "$streams"

# Empty every other stream.
awk -v n="$streams" 'BEGIN {
  for (id = 0; id < n; id += 2)
    printf "{\"op\":\"truncate\",\"stream\":\"order-%d\",\"through\":2}\n", id
}' | "$PROGRAM" db batch > replies

# Each link leads to its own event, or is gone if its stream was emptied.
"$PROGRAM" db read @order > before
expect "$(awk -F '[":,{}]+' '{
  id = substr($10, 7)
  if ($5 == NR && (id % 2 == 0 ? $15 == "gone" : $18 == id "/" $12)) right++
} END { print right }' before)" $((2 * streams))

# These replies fill several groups, and every request still gets its own.
awk 'BEGIN {
  for (i = 0; i < 100; i++)
    printf "{\"op\":\"read\",\"stream\":\"@order\",\"from\":%d,\"limit\":1000}\n", i + 1
}' | "$PROGRAM" db batch > replies
expect "$(cut -d , -f 2 replies | cut -d : -f 2)" "$(seq 100)"

# Each of those truncations has its line in the log, in order.
"$PROGRAM" db log --changes --type none > changes
expect "$(sed 's/"position":[0-9]*,//' changes |
  awk -v rest='"change":{"version":2,"count":0,"closed":false}}' '
    $0 == "{\"stream\":\"order-" 2 * (NR - 1) "\"," rest { right++ }
    END { print right, NR }')" "$((streams / 2)) $((streams / 2))"

size_before=$(cat db/files/*.segment | wc -c)
"$PROGRAM" db scavenge
[ "$(cat db/files/*.segment | wc -c)" -lt $((size_before * 5 / 6)) ]
"$PROGRAM" db read @order | cmp - before

# The log has the events that those links still lead to, in the same order.
awk -F '[{}]' '!/"gone"/ { print "{" $3 "}" }' before > events
"$PROGRAM" db log | cmp - events

rm db/files/*.index
"$PROGRAM" db reindex
"$PROGRAM" db verify
tail -n 1000 before | tac > newest
"$PROGRAM" db read @order --backward --limit 1000 | cmp - newest
tail -n 1000 events | tac > newest
"$PROGRAM" db log --backward --limit 1000 | cmp - newest
cat events changes > both
"$PROGRAM" db log --changes | cmp - both
expect "$("$PROGRAM" db append order-0 --expect 2 -e again x)" \
  '{"stream":"order-0","version":3,"count":1,"closed":false}'

# An event may be larger than a segment.
{
  printf '{"op":"append","stream":"large","expect":0,"events":[{"type":"t","data":"'
  head -c 100000000 /dev/zero | tr '\0' z
  printf '"}]}\n'
} | "$PROGRAM" db batch
expect "$("$PROGRAM" db read large | tr -cd z | wc -c)" 100000000
expect "$("$PROGRAM" db log --backward --limit 1 | tr -cd z | wc -c)" 100000000
