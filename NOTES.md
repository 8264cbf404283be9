# Notes

## Open question

Should an append check that the newest segment is this store's? If a longer segment from another store
has taken its place, and all of the log is indexed, an append writes over part of that file and exits
with 0. `verify` does report it. This falls short of the rule below on files from another store.

## Rules that must always hold

1. My append succeeds only if the stream is open and at the version that I expected. Of several
   writers who expect the same version, at most one succeeds.
2. An event number is never used twice in a stream, even after it's emptied and scavenged.
3. A change that I was told succeeded survives a crash or a power cut. Any other change is there
   whole, with its links, or not at all.
4. A link gives me the event that it was made for, or says that it's gone. It never gives another.
5. I lose an event only to a cap or a truncation that I asked for, and then it never comes back.
6. Scavenging, merging and reindexing change nothing that I can read. That includes every position,
   and every answer of `log` with its `next`.
7. Damage to a file is reported by any command that meets it, `log` included. It's never stepped over,
   or passed off as an event or as a missing one.
8. A batch that runs to its end has given one reply to each request, in order.
9. If `verify` passes, the index agrees with the log.
10. No event or change is printed before its commit. Whether I page forward through `log`, resume or
    follow, I get each matching event once and in order. I miss one only if it was capped or truncated
    away before I reached it.
11. If I read `log --changes` unfiltered to the end, at once or by resuming, I can tell which streams are
    closed, categories apart, and which of the events that I was given are gone.
12. An open batch never answers or writes from a state that the store no longer has.
13. The store never removes or changes a file whose name it couldn't have chosen.
14. With the room that README.md asks for, a scavenge frees the space of removed events.

## Other rules

### Streams and categories

- A stream's name is any UTF-8 text but the empty one, and an event's type and data are any UTF-8.
  A name has no limit, though each event and its link hold it two or three times.
- A stream that was never used reads as empty. It can be capped or closed before it has any events, and
  any stream can be capped or truncated once closed.
- A cap is at least 1. To empty a stream, truncate it. Truncating past its version is refused.
- A read that starts outside the stream's events gives those that lie in its direction.
- Positions rise through the log, but they aren't consecutive.
- A removed event's data stays on the disk until a scavenge. A stream's name and version stay for good.
- A category is the part of a name before its first `-`. A name with nothing there, or with no `-`,
  has none. Only the store writes links, so names that start with `@` can't be appended to.
- Capping, truncating or closing a category affects only its links. Once it's closed, its streams
  still take appends, and those get no links.
- A link is gone from the moment that its event is capped or truncated away, whether or not that has been
  scavenged. The link itself stays until the category is capped or truncated.

### Reading the log

- `log` refuses a `from` past the log's end even with a limit of 0, or with `--follow`.
- `log` gives 100 events within a second, but that doesn't cover reading past what it leaves out.
- To find where it starts, in either direction, `log` may read that segment from its beginning. So it
  can report damage that lies before the events that were asked for.
- `log --changes` has no line for a request that changed nothing, or for an append that pushes events out.
- A follower only notices that its pipe was closed when it next has a line to print.

### Sharing a store

- Writers take turns, and a scavenge, a reindex or a merge of index files is all in one turn, so other
  writers wait for it. `read`, `log`, `info` and `verify` don't wait, and see the store as it was when
  they began. A follower sees it afresh each time that the log has grown.
- While one of those four is reading, replaced files are left for a later writer to remove.
  `scavenge` gives them a quarter of a second to finish after each segment, until that fails once, and
  again at its end. It then reports how many as `files_left`.
  A follower is reading until it has caught up, even while its pipe is full.
- Each request in a batch stands alone, so a refusal doesn't undo or stop the others. Blank lines get
  no reply.

### Files and damage

- The sizes that are given to `init` can't be changed later.
- A command that finds the disk full frees all that it or a killed run hadn't committed. It fails,
  unless all that it lacked was room to merge index files and it appended nothing. In a batch, that
  goes for requests that arrive together. The next scavenge that has the room merges them all.
- A damaged manifest can't be repaired, any more than a segment can. Any command that needs the damaged
  part fails, and for the manifest or the part of the log that isn't indexed yet, that's every command.
- A folder with a manifest but no files, or files but no manifest, is a damaged store, unless nothing
  has been written to it yet. `init` refuses it.
- A store with no records yet may have a file that ends in `.first`. Without it, what a failed first
  write left is taken for another store's.
- A manifest, segment or index file from another store is damage, and a command that needs it fails. That
  rests on a random stamp that `init` chooses, which a copy of a store shares, and which stores made
  before there were stamps don't have. Among those, only `verify` notices such a file, and only if it
  makes the index and the log disagree.
- Once this build has written to a store, or a `batch` has answered a request from it, a build from before
  open batches noticed restores refuses it, and says that its manifest is damaged.
