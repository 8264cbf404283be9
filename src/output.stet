// The lines of JSON that the command prints.
import json { Json }
import ./store { Event }
import ./stream { Head }

data HeadLine is Json { stream: Str, version: Int, count: Int, cap: Int?, closed: Bool }

pub fn head_line(stream: Str, head: Head) -> Text {
  json.encode(HeadLine {
    stream,
    version: head.version,
    count: head.count(),
    cap: head.cap.map(cap => Int(cap)),
    closed: head.is_closed,
  })
}

data EventLine { stream: Str, number: Int, position: Int, kind: Str, data: Str }

EventLine is Json { kind as "type" }

pub fn event_line(event: Event) -> Text {
  json.encode(EventLine {
    stream: event.stream,
    number: event.number,
    position: event.position,
    kind: event.kind,
    data: event.data,
  })
}
