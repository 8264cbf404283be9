// The requests that `batch` takes, each a line of JSON, and their replies.
import json { Json }
import ./category
import ./log_query { LogQuery }
import ./output
import ./record { Payload }
import ./store { Store }
import ./stream { Name, Number, Query, Refusal }

type Request =
  | append(Append)
  | read(Read)
  | log(ReadLog)
  | info(OfStream)
  | cap(Cap)
  | uncap(OfStream)
  | truncate(Truncate)
  | close(OfStream)

Request is Json { tag = :member("op") }

type Events = List<Payload> where not it.is_empty(), "can't be empty"

data Append { stream: Name, expected: Size, events: Events }

Append is Json { expected as "expect" }

data Read { stream: Name, from: Size?, backward: Bool = false, limit: Size? }

type Categories = List<category.Name> where not it.is_empty(), "can't be empty"
type Kinds = List<Text> where not it.is_empty(), "can't be empty"

data ReadLog {
  from: u64?,
  backward: Bool = false,
  limit: Size?,
  categories: Categories?,
  kinds: Kinds?,
  changes: Bool = false,
}

ReadLog is Json { kinds as "types" }

data OfStream { stream: Name }
data Cap { stream: Name, count: Number }
data Truncate { stream: Name, through: Size }

// Carries out one request, and adds its reply to `replies`. Returns false if it was invalid or
// refused, and then it has changed nothing.
pub fn answer(edit store: Store, line: [u8], edit replies: Text) -> Bool {
  request = json.decode_strict<Request>(line) catch e {
    replies.add("{output.invalid_line(e.text())}\n")
    return false
  }

  reply = carry_out(edit store, request) catch Refusal(refusal) {
    replies.add("{output.refusal_line(refusal)}\n")
    return false
  }

  replies.add("{reply}\n")
  true
}

fn carry_out(edit store: Store, request: Request) -> Text {
  match request {
    :append(it) => output.head_line(it.stream, store.append(it.stream, it.expected, it.events))
    :read(it) => read_events(edit store, it)
    :log(it) => read_log(edit store, it)
    :info(it) => output.head_line(it.stream, store.head(it.stream))
    :cap(it) => output.head_line(it.stream, store.change(it.stream, :cap(it.count)))
    :uncap(it) => output.head_line(it.stream, store.change(it.stream, :cap(none)))
    :truncate(it) => output.head_line(it.stream, store.change(it.stream, :truncate(it.through)))
    :close(it) => output.head_line(it.stream, store.change(it.stream, :close))
  }
}

fn read_events(edit store: Store, read: Read) -> Text {
  var items = List<Text>()
  query = Query { from: read.from, is_backward: read.backward, limit: read.limit }
  store.read(read.stream, query, (at, item) => items.push(output.item_line(at, item)))
  "\{\"events\":[{items.join(",")}]}"
}

fn read_log(edit store: Store, read: ReadLog) -> Text {
  query = LogQuery {
    from: read.from,
    is_backward: read.backward,
    limit: read.limit,
    categories: if read.categories is some(names) {
      Set.of(names.map(name => Text(name)))
    } else {
      Set()
    },
    kinds: if read.kinds is some(kinds) { Set.of(kinds) } else { Set() },
    has_changes: read.changes,
  }

  var items = List<Text>()
  page = store.read_log(query, entry => items.push(output.entry_line(entry)))
  next = if read.backward { "" } else { ",\"next\":{page.next}" }
  "\{\"events\":[{items.join(",")}]{next}}"
}
