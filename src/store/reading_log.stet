// Reading the events and changes of all streams, in the order of the log.
part of store

// Calls `visit` with each event or change of any stream that the query asks for, in order of
// position. It reads no further than the one that reaches the limit.
pub fn Store.read_log<E>(edit self, query: LogQuery, visit: fn(LogEntry) fails E) -> LogPage {
  // It looks at no record on the wrong side of `from`, so resuming repeats nothing from before it.
  claim before wanted_entry(_, asked, position, _) {
    identical(asked, query)
      and if query.from is some(from) {
        if query.is_backward { position <= from } else { position >= from }
      }
  }

  claim (fails Refusal) == (query.from is some(from) and from > old @log.state.end)
  claim if succeeds and query.limit is some(limit) { result.count <= limit }

  // A page that isn't full resumes at the log's end. A full one moves on, unless its limit is 0.
  claim if succeeds and not query.is_backward {
    if query.limit != result.count {
      result.next == @log.state.end
    } else if query.limit == 0 {
      result.next == (query.from else 0)
    } else {
      result.next > (query.from else 0)
    }
  }

  // Damage that the walk meets is reported.
  claim if succeeds { SharedLog.walk never failed }

  from = query.start_in(@log.state.end)
  var page = LogPage { count: 0, next: from }
  if query.limit == 0 { return page }

  @log.walk(edit @marks, from, query.is_backward, (position, encoded) => {
    invariant if query.limit is some(limit) { page.count < limit }

    if wanted_entry(edit @index, query, position, encoded) is some(entry) {
      visit(entry)
      page = LogPage { count: page.count + 1, next: position + 1 }
    }

    query.limit != page.count
  })

  if query.limit == page.count { page } else { LogPage { ..page, next: @log.state.end } }
}

// Reads the log with the caller's marks in place of this store's. It's for a follower, which opens
// the store afresh for each commit, and would otherwise read the last segment from its start each
// time.
pub fn Store.read_log_with_marks<E>(
  edit self,
  edit marks: Marks,
  query: LogQuery,
  visit: fn(LogEntry) fails E,
) -> LogPage {
  swap(edit @marks, edit marks)
  page = @read_log(query, visit)
  swap(edit @marks, edit marks)
  page
}

// As with a link, the event's own stream says whether it's gone, so a scavenge changes no answer.
// For the same reason only a stream's latest change is wanted, since a scavenge drops the others.
fn wanted_entry(
  edit index: Index,
  query: LogQuery,
  position: Position,
  encoded: [u8],
) -> LogEntry? {
  // It's left out just if it's a link, doesn't match, or has been removed or replaced.
  claim if succeeds {
    match bytes.try_decode<Record>(encoded) {
      some(:event(stream, number, kind, data)) if query.matches(stream, kind) => last Index.head(
        _, stream,
      ) returned head
        and if number <= head.removed {
          result is none
        } else {
          result == LogEntry.event(Address { stream, number, position }, Payload { kind, data })
        }
      some(:changed(stream, saved)) if query.matches_change(stream) => last Index.head(
        _, stream,
      ) returned head
        and if saved.revision < head.revision {
          result is none
        } else {
          result == LogEntry.change(stream, position, saved)
        }
      some(_) => result is none
      none => false
    }
  }

  // Whatever it picks, a scavenge keeps.
  claim if succeeds and result is not none {
    bytes.try_decode<Record>(encoded) is some(picked)
      and last Index.head(_, picked.stream()) returned head
      and scavenge.is_wanted(picked, head)
  }

  record = Record.decode(position, encoded)
  match record {
    :event(stream, number, kind, data) if query.matches(stream, kind) => {
      head = index.head(stream)
      if number > head.version { fail index_file.Lost { stream, number } }
      if not head.has(number) { return none }
      :event(Address { stream, number, position }, Payload { kind, data })
    }
    :changed(stream, saved) if query.matches_change(stream) => {
      head = index.head(stream)
      if saved.revision > head.revision { fail audit.Disagreement {} }
      if saved.revision < head.revision { return none }
      :change(stream, position, saved)
    }
    else => none
  }
}
