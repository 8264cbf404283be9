// Reading one stream through the index, and following its links.
part of store

// Calls `visit` with each event or link that the query asks for.
pub fn Store.read<E>(edit self, stream: Str, query: Query, visit: fn(Address, Item) fails E) {
  // It fetches the numbers that the query works out, in order, and all of them unless it fails.
  claim before Store.item_at(_, address) {
    any Query.span_in(asked, _) returned span {
      asked == query
        and address.stream == stream
        and Store.item_at.calls.size < span.count
        and address.number == span.number_at(Store.item_at.calls.size)
    }
  }

  claim before Query.span_in(_, head) {
    last Store.head(_, stream) returned found and found == head
  }

  claim if succeeds {
    last Query.span_in returned span and Store.item_at.calls.size == span.count
  }

  span = query.span_in(@head(stream))
  var done = 0
  while done < span.count {
    run = @index.run_with(stream, span.number_at(done))
    while done < span.count and run.has(span.number_at(done)) {
      invariant Store.item_at.calls.size == done and done <= span.count

      number = span.number_at(done)
      address = Address { stream, number, position: run.positions[number - run.first] }
      visit(address, @item_at(address))
      done += 1
    }
  }
}

fn Store.item_at(edit self, address: Address) -> Item {
  // A category has only links, and each is followed to the event that its own record names.
  claim if succeeds {
    match result {
      :event(payload) => not category.is_category(address.stream)
        and last Store.payload_at(_, address) returned found
        and found == payload
      :link(to, payload) => category.is_category(address.stream)
        and last Store.target_at(_, address) returned target
        and target == to
        and last Store.linked_payload(_, to) returned linked
        and linked == payload
    }
  }

  if not category.is_category(address.stream) { return :event(@payload_at(address)) }
  target = @target_at(address)
  payload = @linked_payload(target)
  :link(target, payload)
}

// The event's own stream says whether it's gone. So the answer is the same before and after a
// scavenge, and an event that's missing by mistake is damage.
fn Store.linked_payload(edit self, target: Address) -> Payload? {
  claim if succeeds {
    last Store.head(_, target.stream) returned head
      and (result is none) == not head.has(target.number)
  }

  claim if succeeds and result is some(payload) {
    last Store.payload_at(_, target) returned found and found == payload
  }

  if @head(target.stream).has(target.number) { @payload_at(target) } else { none }
}

fn Store.payload_at(edit self, address: Address) -> Payload {
  claim if succeeds {
    last Record.payload_for(_, address) returned found and found == result
  }

  @find_in_record(address.position, record => record.payload_for(address))
}

fn Store.target_at(edit self, address: Address) -> Address {
  claim if succeeds {
    last Record.target_for(_, address) returned found and found == result
  }

  @find_in_record(address.position, record => record.target_for(address))
}

// It's damage if `find` doesn't find what it's looking for.
fn Store.find_in_record<R: Owned>(edit self, position: Position, find: fn(Record) -> R?) -> R {
  @log.with_record(position, encoded => find(Record.decode(position, encoded)))
    else fail log.damaged(position)
}
