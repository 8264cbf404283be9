// The requests that `batch` takes, each a line of JSON, and their replies.
import json { Json }
import ./output
import ./read_options { LogOptions, ReadOptions }
import ./record { Payload }
import ./store { Store }
import ./stream { Name, Number, Refusal }

type Request =
  | append(Append)
  | read(ReadOptions)
  | log(LogOptions)
  | info(OfStream)
  | cap(Cap)
  | uncap(OfStream)
  | truncate(Truncate)
  | close(OfStream)

Request is Json { tag = :member("op") }

type Events = List<Payload> where not it.is_empty(), "can't be empty"

data Append { stream: Name, expected: Size, events: Events }

Append is Json { expected as "expect" }

data OfStream { stream: Name }
data Cap { stream: Name, count: Number }
data Truncate { stream: Name, through: Size }

// Carries out one request, and adds its reply to `replies`. Returns false if it was invalid or
// refused, and then it has changed nothing.
pub fn answer(edit store: Store, line: [u8], edit replies: Text) -> Bool {
  request = json.decode_strict<Request>(line) catch e {
    replies.add("{output.invalid_line(e.text())}\n")
    return false
  }

  reply = carry_out(edit store, request) catch Refusal(refusal) {
    replies.add("{output.refusal_line(refusal)}\n")
    return false
  }

  replies.add("{reply}\n")
  true
}

fn carry_out(edit store: Store, request: Request) -> Text {
  match request {
    :append(it) => output.head_line(it.stream, store.append(it.stream, it.expected, it.events))
    :read(it) => read_events(edit store, it)
    :log(it) => read_log(edit store, it)
    :info(it) => output.head_line(it.stream, store.head(it.stream))
    :cap(it) => output.head_line(it.stream, store.change(it.stream, :cap(it.count)))
    :uncap(it) => output.head_line(it.stream, store.change(it.stream, :cap(none)))
    :truncate(it) => output.head_line(it.stream, store.change(it.stream, :truncate(it.through)))
    :close(it) => output.head_line(it.stream, store.change(it.stream, :close))
  }
}

fn read_events(edit store: Store, options: ReadOptions) -> Text {
  var lines = List<Text>()
  store.read(options.stream, options.query(), (at, item) => lines.push(output.item_line(at, item)))
  output.events_line(lines)
}

fn read_log(edit store: Store, options: LogOptions) -> Text {
  var lines = List<Text>()
  page = store.read_log(options.query(name => name), entry => lines.push(output.entry_line(entry)))
  output.events_line(lines, next: if options.backward { none } else { page.next })
}
