# Reviews

## 2027-01-07, at 577b277

Found two bugs. All of this was run on the built program.

**Tried, with nothing wrong:**

- 90 random histories of 200 steps against a separate model, with an open `batch`, a follower, a report
  that pages `log --changes`, and scavenges and reindexes, half of them sent a kill.
- 722 cuts and flipped bits, across every file of a small store. Each gave exit code 3 or the right answer.
- Every Unicode character but NUL in a name, a type and data. Data that looks like an option, odd JSON,
  the largest numbers, closed standard streams, and a 2.2 GB event.
- A follower piped into `batch`, single appends beside a batch of nine million, and a folder reached
  through a symbolic link.

Power cuts and a full disk weren't tried.

### Bug 1: an open `batch` can miss a restored backup, accept a wrong version and ruin the store

```sh
./streamlog db init
./streamlog db append order-1 --expect 0 -e paid 1.00
cp -a db backup
mkfifo requests; ./streamlog db batch < requests & exec 3> requests
ask() { echo "$1" >&3; sleep 1; }
ask '{"op":"append","stream":"order-2","expect":0,"events":[{"type":"paid","data":"2.00"}]}'
ask '{"op":"read","stream":"order-2"}'
rm -r db; cp -a backup db   # restored whole, while nothing writes
./streamlog db append order-3 --expect 0 -e paid 3.00
ask '{"op":"read","stream":"order-2"}'
ask '{"op":"append","stream":"order-3","expect":0,"events":[{"type":"paid","data":"9.00"}]}'
exec 3>&-; wait
./streamlog db read order-1
```

**Right:** `order-2` reads as empty, the last append is refused with `wrong_version` (rules 1 and 2), and
`order-1` can be read. It would also do for the batch to stop with an error, having written nothing.
README.md offers `batch` for keeping the store open beside an application, and this restore follows
its instructions.

**Seen:** the batch gives `order-2`'s event, which the store no longer has. It accepts the append, so two
writers are each told that they wrote event 1 of `order-3`, and it exits with 0. After that, `read order-1`,
`log`, `verify` and `reindex` all exit with 3 and `"the log" is damaged at byte 107`. No command repairs it.

That takes as many bytes written since the restore as the restore undid, as with events of one size.
Two milder forms don't. In each, the batch exits with 3 and calls a segment damaged, though `verify` passes:

- The batch reads `order-1`. The folder is copied, removed and restored with no write in between. The
  batch appends to `order-1` and reads it again.
- After the backup, the batch appends 100 events of 1,000 bytes, one at a time, and does a `log`. After the
  restore, it appends 100 of 1,013 bytes, and is sent `{"op":"log","backward":true,"limit":1}`.

### Bug 2: a scavenge makes reading streams from a large store 100 times slower

Three million orders of ten events each, with half of the orders truncated. It takes 10 GB and about
five minutes to make, with the default sizes.

```sh
./streamlog db init
awk 'BEGIN { for (v = 0; v < 10; v++) for (i = 0; i < 3000000; i++)
  printf "{\"op\":\"append\",\"stream\":\"order-%d\",\"expect\":%d,\"events\":[{\"type\":\"placed\",\"data\":\"%250s\"}]}\n", i, v, "" }' |
  ./streamlog db batch > /dev/null
awk 'BEGIN { for (i = 0; i < 3000000; i += 2)
  printf "{\"op\":\"truncate\",\"stream\":\"order-%d\",\"through\":10}\n", i }' |
  ./streamlog db batch > /dev/null
seq 1 2 2999999 | shuf -n 10000 | sed 's/.*/{"op":"read","stream":"order-&"}/' > reads
time ./streamlog db batch < reads | md5sum
./streamlog db scavenge
time ./streamlog db batch < reads | md5sum
```

**Right:** about the same time for both. The answers are the same, the store has shrunk to 5.7 GB, and
reading one order among millions is the use that SPEC.md describes.

**Seen:** 1 to 3 s without the scavenge, and 113 s and 124 s in two runs after it, nearly all of it CPU
time. A batch's `read` takes a writer's turn, so other writers wait too. For a quicker and milder case, use
`init --segment-bytes 4000000` and 180,000 orders: 1.5 s becomes 9.8 s.

### For the owner to decide

README.md or NOTES.md names most of these gaps. Each was tried, and could hurt a user.

1. **`log --changes` leaves out a change that a later one replaced,** where the ticket asks for a line at
   each. A cap, a truncation and a close of one stream gave one line. Every report that I tried still
   ended up right, but it can't tell when a stream was closed if that was truncated afterwards.
2. **One lost byte can shut the whole store.** With the last byte cut off the newest segment, `read` of
   an undamaged stream, `log`, `verify` and `reindex` all exit with 3. Nothing gets the sound events out.
3. **Mixing a store with its backup loses events silently.** With an older manifest put back, `verify`
   passed, and an append used number 2 again. A backup made with hard links (`cp -al`) is such a mix,
   though it looks like a whole copy. An append to it replaced the live store's committed `2.00` with
   `9.99`, and `verify` passed.
4. **A `limit` doesn't keep a batch's `log` from holding up writers.** Thirty requests for a type that no
   event has, each with a limit of 10, kept an append waiting for 36 s on a 650 MB log.
5. **A write deletes other people's files from `files/`,** without a word, if their names end in `.segment`
   or `.index`. A hand-made `saved.segment` and a `search.index` both went. `init` accepts a folder whose
   `files/` already holds other things, and neither page warns of this.
6. **Names have no limit.** With one of 20 KB, a 74 KB request took 116 MB of disk.
