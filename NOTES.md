# Notes

## Open questions about the spec

- **Does closing a stream remove its events?** Taken as no, since that can't be undone. A closed
  stream refuses appends for good and can still be read. To be rid of its events, truncate it too.
- **Does raising or lifting a cap bring events back?** Taken as no. Otherwise the answer would depend
  on whether the scavenger had run. For the same reason, a link is reported as gone from the moment
  that its event is capped or truncated away, and not only once it has been scavenged.
- **Who writes the links?** Taken as the store: an append to `order-17` also adds links to the
  category stream `@order`. There's no command to write a link by hand.
- **May a writer append without expecting a version?** Taken as no.
- **Must a store be safe from a mix of its own backups?** Taken as no, so restore a whole folder. An
  older manifest takes the store back in time: `verify` passes, and the next writer removes the later
  events and uses their numbers again. A file from a copy that went another way can also free a number,
  or get a truncation that nobody asked for into the log, and then `verify` passes too. The alternative
  is a new format, with a digest of each file in the manifest and a record of commits outside it.
- **Is there a limit on a stream's name?** Taken as no. But each event and its link hold the name two
  or three times, so with a name of 20 KB, a request of 72 KB takes 116 MB of the disk.

## Rules that must always hold

1. My append succeeds only if the stream is open and at the version that I expected. Of several
   writers who expect the same version, at most one succeeds.
2. An event number is never used twice in a stream, even after it's emptied and scavenged.
3. A change that I was told succeeded survives a crash or a power cut. Any other change is there
   whole, with its links, or not at all.
4. A link gives me the event that it was made for, or says that it's gone. It never gives another.
5. I lose an event only to a cap or a truncation that I asked for, and then it never comes back.
6. Scavenging and merging change nothing that I can read, and that includes every position.
7. Damage to a file is reported. It's never passed off as an event, or as a missing one.
8. A batch that runs to its end has given one reply to each request, in order.
9. If `verify` passes, the index agrees with the log.

## Other rules

- A stream's name is any UTF-8 text but the empty one, and an event's type and data are any UTF-8.
- A category is the part of a name before its first `-`. A name with nothing there, or with no `-`,
  has none. Names that start with `@` can't be appended to.
- Capping, truncating or closing a category affects only its links. Once it's closed, its streams
  still take appends, and those get no links.
- A link stays after its event is gone, until the category itself is capped or truncated.
- A cap is at least 1. To empty a stream, truncate it. Truncating past its version is refused.
- A stream can be capped or closed before it has any events, and capped or truncated once closed.
- A stream that was never used is at version 0, and reads as empty.
- A read that starts outside the stream's events gives those that lie in its direction.
- Positions rise through the log and are never reused, but they aren't consecutive.
- A removed event's data stays on the disk until a scavenge. A stream's name and version stay for good.
- Writers take turns, and a scavenge, a reindex or a merge of index files is all in one turn, so other
  writers wait for it. `read`, `info` and `verify` don't wait, and see the store as it was when they
  began.
- While one of those three is running, replaced files are left for a later writer to remove.
  `scavenge` reports how many as `files_left`. An idle `batch` holds on to the space of removed files
  until its next request.
- Each request in a batch stands alone, so a refusal doesn't undo or stop the others. Blank lines get
  no reply. A batch's `read` takes a writer's turn and holds its reply in memory, so give it a `limit`
  on a long stream.
- A damaged segment or manifest can't be repaired. Any command that needs the damaged part fails,
  and for the manifest or the part of the log that isn't indexed yet, that's every command.
- A folder with a manifest but no files, or files but no manifest, is a damaged store, unless nothing
  has been written to it yet. `init` refuses it.
- A command that finds the disk full fails, and frees all that it or a killed run hadn't committed.
  Whole files are left while there's a reader.
- A store with no records yet may have a file that ends in `.first`. Without it, what a failed first
  write left is taken for another store's.
- A manifest, segment or index file from another store is damage, and a command that needs it fails. That
  rests on a random stamp that `init` chooses, which a copy of a store shares, and which stores made
  before there were stamps don't have. Among those, only `verify` notices such a file, and only if it
  makes the index and the log disagree. So restore a backup as a whole folder.
- Stores from before there were stamps still work. But once a store has been written to, a build from
  before then refuses it, and says that its manifest is damaged.
- The sizes that are given to `init` can't be changed later.
