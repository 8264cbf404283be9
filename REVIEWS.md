# Reviews

Bugs 1 to 4 and gap 5 have since been fixed, and README.md now covers gaps 7 and 9.

## 2027-01-07, at 577b277

Found two bugs. All of this was run on the built program.

**Tried, with nothing wrong:**

- 90 random histories of 200 steps against a separate model, with an open `batch`, a follower, a report
  that pages `log --changes`, and scavenges and reindexes, half of them sent a kill.
- 722 cuts and flipped bits, across every file of a small store. Each gave exit code 3 or the right answer.
- Every Unicode character but NUL in a name, a type and data. Data that looks like an option, odd JSON,
  the largest numbers, closed standard streams, and a 2.2 GB event.
- A follower piped into `batch`, single appends beside a batch of nine million, and a folder reached
  through a symbolic link.

Power cuts and a full disk weren't tried.

### Bug 1: an open `batch` can miss a restored backup, accept a wrong version and ruin the store

```sh
./streamlog db init
./streamlog db append order-1 --expect 0 -e paid 1.00
cp -a db backup
mkfifo requests; ./streamlog db batch < requests & exec 3> requests
ask() { echo "$1" >&3; sleep 1; }
ask '{"op":"append","stream":"order-2","expect":0,"events":[{"type":"paid","data":"2.00"}]}'
ask '{"op":"read","stream":"order-2"}'
rm -r db; cp -a backup db   # restored whole, while nothing writes
./streamlog db append order-3 --expect 0 -e paid 3.00
ask '{"op":"read","stream":"order-2"}'
ask '{"op":"append","stream":"order-3","expect":0,"events":[{"type":"paid","data":"9.00"}]}'
exec 3>&-; wait
./streamlog db read order-1
```

**Right:** `order-2` reads as empty, the last append is refused with `wrong_version` (rules 1 and 2), and
`order-1` can be read. It would also do for the batch to stop with an error, having written nothing.
README.md offers `batch` for keeping the store open beside an application, and this restore follows
its instructions.

**Seen:** the batch gives `order-2`'s event, which the store no longer has. It accepts the append, so two
writers are each told that they wrote event 1 of `order-3`, and it exits with 0. After that, `read order-1`,
`log`, `verify` and `reindex` all exit with 3 and `"the log" is damaged at byte 107`. No command repairs it.

That takes as many bytes written since the restore as the restore undid, as with events of one size.
Two milder forms don't. In each, the batch exits with 3 and calls a segment damaged, though `verify` passes:

- The batch reads `order-1`. The folder is copied, removed and restored with no write in between. The
  batch appends to `order-1` and reads it again.
- After the backup, the batch appends 100 events of 1,000 bytes, one at a time, and does a `log`. After the
  restore, it appends 100 of 1,013 bytes, and is sent `{"op":"log","backward":true,"limit":1}`.

### Bug 2: a scavenge makes reading streams from a large store 100 times slower

Three million orders of ten events each, with half of the orders truncated. It takes 10 GB and about
five minutes to make, with the default sizes.

```sh
./streamlog db init
awk 'BEGIN { for (v = 0; v < 10; v++) for (i = 0; i < 3000000; i++)
  printf "{\"op\":\"append\",\"stream\":\"order-%d\",\"expect\":%d,\"events\":[{\"type\":\"placed\",\"data\":\"%250s\"}]}\n", i, v, "" }' |
  ./streamlog db batch > /dev/null
awk 'BEGIN { for (i = 0; i < 3000000; i += 2)
  printf "{\"op\":\"truncate\",\"stream\":\"order-%d\",\"through\":10}\n", i }' |
  ./streamlog db batch > /dev/null
seq 1 2 2999999 | shuf -n 10000 | sed 's/.*/{"op":"read","stream":"order-&"}/' > reads
time ./streamlog db batch < reads | md5sum
./streamlog db scavenge
time ./streamlog db batch < reads | md5sum
```

**Right:** about the same time for both. The answers are the same, the store has shrunk to 5.7 GB, and
reading one order among millions is the use that SPEC.md describes.

**Seen:** 1 to 3 s without the scavenge, and 113 s and 124 s in two runs after it, nearly all of it CPU
time. A batch's `read` takes a writer's turn, so other writers wait too. For a quicker and milder case, use
`init --segment-bytes 4000000` and 180,000 orders: 1.5 s becomes 9.8 s.

### For the owner to decide

README.md or NOTES.md names most of these gaps. Each was tried, and could hurt a user.

1. **`log --changes` leaves out a change that a later one replaced,** where the ticket asks for a line at
   each. A cap, a truncation and a close of one stream gave one line. Every report that I tried still
   ended up right, but it can't tell when a stream was closed if that was truncated afterwards.
2. **One lost byte can shut the whole store.** With the last byte cut off the newest segment, `read` of
   an undamaged stream, `log`, `verify` and `reindex` all exit with 3. Nothing gets the sound events out.
3. **Mixing a store with its backup loses events silently.** With an older manifest put back, `verify`
   passed, and an append used number 2 again. A backup made with hard links (`cp -al`) is such a mix,
   though it looks like a whole copy. An append to it replaced the live store's committed `2.00` with
   `9.99`, and `verify` passed.
4. **A `limit` doesn't keep a batch's `log` from holding up writers.** Thirty requests for a type that no
   event has, each with a limit of 10, kept an append waiting for 36 s on a 650 MB log.
5. **A write deletes other people's files from `files/`,** without a word, if their names end in `.segment`
   or `.index`. A hand-made `saved.segment` and a `search.index` both went. `init` accepts a folder whose
   `files/` already holds other things, and neither page warns of this.
6. **Names have no limit.** With one of 20 KB, a 74 KB request took 116 MB of disk.

## 2027-01-07, a second review, at 3e25926

Found two more bugs, numbered on from those above, which weren't tried again. This review looked at
what the first left out, above all a full or failing disk, and several batches that stay open.

**Tried, with nothing wrong:**

- 1,444 faults injected by `strace` into the built program, at each write, sync, rename, removal, open,
  read, listing and lock of `append`, `batch`, `scavenge`, `reindex`, `log`, `read` and `verify`. They were
  no room, no quota, I/O errors, no file handles and kills. Each change was whole or absent, all that was
  printed lasted, and the next append, scavenge and `verify` passed.
- 60,000 requests in randomly paced pieces through a pipe, a non-blocking pipe and a socket. Output to a
  full device, and a limit on file size.
- Single appends beside batches of 24 million writes and of 6 million reads. None waited over 2 s.
- Names that look like commands or options, NUL in names and data, odd folder names, a store inside
  another's `files/`, and a scavenge of 9,500 segments (36 s). A symbolic link out of the store is refused.

Real power cuts still weren't tried.

### Bug 3: on a nearly full disk, one truncation stops `scavenge` from working

Put `db` on a disk of 1.2 GB, and `requests` on another. Nothing could be mounted here, so the built program
ran under a tracer that gave it ENOSPC whenever `db/files/` would have passed 1,200,000,000 bytes.

```sh
awk 'BEGIN { for (i = 0; i < 12000000; i++) {
  printf "{\"op\":\"append\",\"stream\":\"order-%d\",\"expect\":0,\"events\":[{\"type\":\"placed\",\"data\":\"%100s\"}]}\n", i, ""
  if (i >= 1000) printf "{\"op\":\"truncate\",\"stream\":\"order-%d\",\"through\":1}\n", i - 1000 } }' > requests
./streamlog db init
last=$(./streamlog db batch < requests | grep -v '"count":0' | tail -1 | cut -d'"' -f4)  # fills the disk
./streamlog db truncate "$last" 1
./streamlog db scavenge
```

The batch stops with `the disk is full` after 4.3 million orders, as it should. That leaves about 110 MB
free, and 570 MB of removed events.

**Right:** the scavenge frees the 570 MB. There's room for it: without the `truncate`, the same scavenge
succeeds on the same disk. Truncating and then scavenging is the only way that a user has to make room.

**Seen:** the truncation succeeds, and from then on every `scavenge` exits with 3 and
`00000341.index": the disk is full`, having freed nothing. One small append does the same. `reindex` fails
too, and 200 KB later so did appends. No command got the store out of this, but a larger disk did.

This test shows it without a small disk. Added to src/main.tests, it fails, and with 110 streams it passes.

```stet
test "a scavenge makes room on a nearly full disk" with scenarios {
  scenarios.run(main, autostart: false, () => {
    _ = ok("init --segment-bytes 1000 --tail-bytes 30000")
    for i in 0..150 {
      _ = ok("append s{i} --expect 0 -e t {"z".repeat(700)}")
      _ = ok("truncate s{i} 1")
    }
    set_free_bytes(3000)
    _ = ok("scavenge")
  })
}
```

### Bug 4: two open batches that take turns are 30 times slower than one

An application has two workers, each with its own `batch`, and hands them requests in turn. The store has
the size that README.md measures: three million streams and nine million events.

```sh
./streamlog db init
awk 'BEGIN { for (v = 0; v < 3; v++) for (i = 0; i < 3000000; i++)
  printf "{\"op\":\"append\",\"stream\":\"order-%d\",\"expect\":%d,\"events\":[{\"type\":\"placed\",\"data\":\"%50s\"}]}\n", i, v, "" }' |
  ./streamlog db batch > /dev/null
python3 - <<'END'
import subprocess as sp, time
for n in (1, 2):
    batches = [sp.Popen(["./streamlog", "db", "batch"], stdin=sp.PIPE, stdout=sp.PIPE, text=True, bufsize=1)
               for _ in range(n)]
    start = time.time()
    for i in range(10000):
        b = batches[i % n]
        print('{"op":"append","stream":"new-%d-%d","expect":0,"events":[{"type":"a","data":"b"}]}' % (n, i), file=b.stdin)
        assert '"version":1' in b.stdout.readline()
    print(n, time.time() - start)
END
```

**Right:** about the same time for both. It's the same 10,000 commits, one at a time, and neither batch
ever waits for the other. README.md offers `batch` "to keep the store open beside an application", and
NOTES.md allows several writers.

**Seen:** 6.5 s with one batch, and 210 s with two. That's 21 ms a request, where starting a whole command
takes 29 ms. The answers are right. Workers that send as fast as they can suffer less: 4,000 appends took
5 s from one, 12 s from two and 22 s from four.

### For the owner to decide

Each of these was tried, and could hurt a user.

7. **A disk that's completely full can't be scavenged,** even apart from bug 3. With 3 MB free and nearly
   every event of a 1 GB store removed, `scavenge` exited with 3. Neither page says how much room to keep.
8. **One damaged byte in a removed event stops every scavenge for good,** though nobody can read that
   event. It also fails `log` in that segment, even `--backward --limit 1` for an event appended afterwards.
9. **A report that resumes after a restore silently misses events.** It had read up to position 38. After
   the restore, a new event took that position, and `log --from 39` left it out and exited with 0.
   README.md's paragraph on backups doesn't say that reports have to start again.
10. **With `--type`, a report can't tell what a cap pushed out.** Under a cap of 1, `log --changes --type
    paid` gave a `paid` event, and then nothing when a `sent` event replaced it. The ticket only promises
    this unfiltered, but README.md's recipe for a report leaves that condition out.
11. **A stalled `log` makes a scavenge use room and free none.** With its pipe unread, as under a pager, an
    import took 1,048 MB and not 717 MB. A scavenge then raised that to 1,403 MB, where it would have left 355 MB.
12. **An append can succeed into another store's segment.** With `init --tail-bytes 1` and the newest
    segment replaced by a longer one from another store, it wrote over part of that file and exited with 0.
    NOTES.md says that a command which needs such a file fails.
