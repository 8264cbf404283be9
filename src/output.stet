// The lines of JSON that the command prints.
import json { Json }
import ./record { Address, Item, LogEntry, Payload }
import ./stream { Head, Refusal }

// Inside a change's line, it has no `stream`.
data HeadLine is Json { stream: Str?, version: Int, count: Int, cap: Int?, closed: Bool }

pub fn head_line(stream: Str, head: Head) -> Text { json.encode(HeadLine.of(stream, head)) }

fn HeadLine.of(stream: Str?, head: Head) -> HeadLine {
  HeadLine {
    stream,
    version: head.version,
    count: head.count(),
    cap: head.cap.map(cap => Int(cap)),
    closed: head.is_closed,
  }
}

// An event has a type and data. A link has `link`, which is its event. If that's gone, it has
// `gone` in place of the type and data.
data EventLine { stream: Str, number: Int, position: Int, kind: Str?, data: Str?, gone: Bool? }

EventLine is Json { kind as "type" }

data LinkLine is Json { stream: Str, number: Int, position: Int, link: EventLine }

pub fn item_line(at: Address, item: Item) -> Text {
  match item {
    :event(payload) => json.encode(event_line(at, payload))
    :link(target, payload) => {
      link = event_line(target, payload)
      json.encode(LinkLine { stream: at.stream, number: at.number, position: at.position, link })
    }
  }
}

data ChangeLine is Json { stream: Str, position: Int, change: HeadLine }

pub fn entry_line(entry: LogEntry) -> Text {
  match entry {
    :event(at, payload) => json.encode(event_line(at, payload))
    :change(stream, position, head) =>
      json.encode(ChangeLine { stream, position, change: HeadLine.of(none, head) })
  }
}

fn event_line(at: Address, payload: read Payload?) -> EventLine {
  line = EventLine {
    stream: at.stream,
    number: at.number,
    position: at.position,
    kind: none,
    data: none,
    gone: true,
  }

  if payload is some(found) {
    EventLine { ..line, kind: found.kind, data: found.data, gone: none }
  } else {
    line
  }
}

// A batch's reply to `read` or `log`. `lines` are what the command itself would print.
pub fn events_line(lines: [Text], next: Int? = none) -> Text {
  next_member = if next is some(position) { ",\"next\":{position}" } else { "" }
  "\{\"events\":[{lines.join(",")}]{next_member}}"
}

data ErrorLine is Json { error: Str, version: Int? = none, end: Int? = none, message: Str? = none }

pub fn refusal_line(refusal: Refusal) -> Text {
  json.encode(match refusal {
    :wrong_version(version) => ErrorLine { error: "wrong_version", version }
    :past_end(version) => ErrorLine { error: "past_end", version }
    :closed => ErrorLine { error: "closed" }
    :category => ErrorLine { error: "category" }
    :past_log_end(end) => ErrorLine { error: "past_end", end }
  })
}

pub fn invalid_line(message: Str) -> Text { json.encode(ErrorLine { error: "invalid", message }) }
