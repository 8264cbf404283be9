# Notes

## Open questions about the spec

- **Does closing a stream remove its events?** Taken as no, since that can't be undone. A closed
  stream refuses appends for good and can still be read. To be rid of its events, truncate it too.
- **Does raising or lifting a cap bring events back?** Taken as no. Otherwise the answer would depend
  on whether the scavenger had run. For the same reason, a link is reported as gone from the moment
  that its event is capped or truncated away, and not only once it has been scavenged.
- **Who writes the links?** Taken as the store: an append to `order-17` also adds links to the
  category stream `@order`. There's no command to write a link by hand.
- **May a writer append without expecting a version?** Taken as no.

## Rules that must always hold

1. My append succeeds only if the stream is open and at the version that I expected. Of several
   writers who expect the same version, at most one succeeds.
2. An event number is never used twice in a stream, even after it's emptied and scavenged.
3. A change that I was told succeeded survives a crash or a power cut. Any other change is there
   whole, with its links, or not at all.
4. A link gives me the event that it was made for, or says that it's gone. It never gives another.
5. I lose an event only to a cap or a truncation that I asked for, and then it never comes back.
6. Scavenging and merging change nothing that I can read, and that includes every position.
7. Damage to a file is reported. It's never passed off as an event, or as a missing one.
