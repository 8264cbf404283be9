// Appends and changes, which go to both the log and the index.
part of store

// Appends the events if the stream is at version `expected`, and returns its new head.
pub fn Store.append(edit self, stream: Str, expected: Size, events: [Payload]) -> Head {
  // Nothing is written unless the index says that the stream is open and at that version.
  claim before Store.write(_, _) {
    last Store.head(_, stream) returned found and found.version == expected and not found.is_closed
  }

  // The events are written first, in order, under the stream's next numbers.
  claim before Store.write(_, record) {
    i = Store.write.calls.size
    if i < events.size {
      record is :event(name, number, kind, data)
        and name == stream
        and number == expected + 1 + i
        and kind == events[i].kind
        and data == events[i].data
    }
  }

  // Then come their links, under the category's next numbers. Each names its own event.
  claim before Store.write(_, record) {
    i = Store.write.calls.size - events.size
    if i >= 0 {
      record is :link(name, number, to_stream, to_number, to_position)
        and category.category_of(stream) == name
        and last Store.head(_, name) returned links
        and number == links.version + 1 + i
        and i < events.size
        and to_stream == stream
        and to_number == expected + 1 + i
        and Store.write.calls[i].result == to_position
    }
  }

  // The index gets the stream's new head and where its events were written, and then the
  // category's.
  claim before Index.put(_, name, head, positions) {
    done = Index.put.calls.size
    (name == stream and done == 0 or category.category_of(stream) == name and done == 1)
      and last Store.head(_, name) returned found
      and after_append(found, found.version, events.size) == head
      and positions.size == events.size
      and Store.write.calls.size == (done + 1) * events.size
      and every i in 0..events.size {
        Store.write.calls[done * events.size + i].result == positions[i]
      }
  }

  // None of that is left out, except the links if there's no category or it's closed.
  claim if succeeds {
    has_links = category.category_of(stream) is some(name)
      and not (last Store.head(_, name) returned links and links.is_closed)
    Index.put.calls.size == if has_links { 2 } else { 1 }
      and Store.write.calls.size == if has_links { 2 * events.size } else { events.size }
  }

  claim if succeeds {
    result.version == expected + events.size
      and any Index.put(_, name, head, _) returned _ { name == stream and head == result }
  }

  // It's only refused for a reason, and then it has written nothing.
  claim if fails Refusal {
    Store.write never called
      and Index.put never called
      and (category.is_category(stream)
        or last Store.head(_, stream) returned found
          and (found.version != expected or found.is_closed))
  }

  if category.is_category(stream) { fail Refusal.category }
  var head = @head(stream)
  head.append(expected, events.size)
  @has_appended = true

  var positions = List<Position>()
  for i, event in events {
    invariant positions.size == i and Store.write.calls.size == i
    invariant every done in 0..i { Store.write.calls[done].result == positions[done] }

    positions.push(@write(:event(stream, expected + 1 + i, event.kind, event.data)))
  }

  @index.put(stream, head, positions)
  if category.category_of(stream) is some(name) { @link(name, stream, expected + 1, positions) }
  head
}

// Adds links to a category stream, for the events of `stream` from number `first` on. Closing a
// category mustn't stop its streams, so then there are just no links.
fn Store.link(edit self, name: Str, stream: Str, first: Size, targets: [Position]) {
  var head = @head(name)
  if head.is_closed { return }
  version = head.version
  head.append(version, targets.size) catch _ { panic("an open stream is at its own version") }

  var positions = List<Position>()
  for i, target in targets {
    invariant positions.size == i and Store.write.calls.size == i
    invariant every done in 0..i { Store.write.calls[done].result == positions[done] }

    positions.push(@write(:link(name, version + 1 + i, stream, first + i, target)))
  }

  @index.put(name, head, positions)
}

// Caps, truncates or closes the stream, and returns its new head.
pub fn Store.change(edit self, stream: Str, change: Change) -> Head {
  // The new head is the one that the stream's rules give, and a refusal writes nothing.
  claim if succeeds {
    last Store.head(_, stream) returned found and after_change(found, change) == result
  }

  claim if fails Refusal { Store.write never called and Index.put never called }

  // It's only refused if those rules refuse it.
  claim if fails Refusal(_) {
    last Store.head(_, stream) returned found and after_change(found, change) is none
  }

  // If it differs from the old one, it's in both the log and the index.
  claim if succeeds {
    is_logged = any Store.write(_, record) returned _ {
      record is :changed(name, saved) and name == stream and saved == result
    }

    (last Store.head(_, stream) returned found and found == result)
      or (is_logged and @index.tail_run(stream)?.head == result)
  }

  before = @head(stream)
  var head = before
  head.change(change)
  if head != before {
    _ = @write(:changed(stream, head))
    @index.put(stream, head, [])
  }

  head
}

fn Store.write(edit self, record: Record) -> Position {
  claim before SharedLog.add(_, added) { added == bytes.encode(record) }
  claim if succeeds { result == old @log.state.end and @log.state.end > result }

  @encoded.clear()
  bytes.encode_to(record, edit @encoded)
  @log.add(@encoded)
}
