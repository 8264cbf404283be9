// What the log holds, and what a reader gets from it.
import bytes { Bytes }
import json { Json }
import ./log { Position }
import ./stream { Head, Number }

pub type Record =
  | event(stream: Str, number: Number, kind: Str, data: Str)
  | link(stream: Str, number: Number, to_stream: Str, to_number: Number, to_position: Position)
  // A stream's whole head, after a cap, a truncation or a close.
  | changed(stream: Str, head: Head)

pub Record is Bytes

// Decodes the log's record at `position`. It's damage if the bytes there aren't one.
pub fn Record.decode(position: Position, encoded: [u8]) -> Record {
  bytes.try_decode<Record>(encoded) else fail log.damaged(position)
}

pub fn Record.stream(self) -> Str {
  match self {
    :event(stream, _, _, _) | :link(stream, _, _, _, _) | :changed(stream, _) => stream
  }
}

// Brings the head of the record's stream up to the record. Returns false if the stream's rules
// wouldn't have let it be written then, which means that the log or the index is damaged.
pub fn Record.replay(self, edit head: Head) -> Bool {
  claim match self {
    :event(_, number, _, _) | :link(_, number, _, _, _) => result
        == (number > old head.version and not old head.is_closed)
      and if result { head.version == number }
    :changed(_, saved) => if result { head == saved }
  }

  // No record, whatever it says, frees a number, brings back an event or reopens a stream.
  claim head.version >= old head.version and head.removed >= old head.removed
  claim if old head.is_closed { head.is_closed and head.version == old head.version }

  match self {
    :event(_, number, _, _) | :link(_, number, _, _, _) => head.replay_event(number)
    :changed(_, saved) => head.replay_change(saved)
  }
}

// What a writer supplies for an event.
pub data Payload { kind: Text, data: Text }

pub Payload is Json { kind as "type" }

// Says which event or link is meant, and where it is. No two ever have the same address.
pub data Address { stream: Text, number: Number, position: Position }

// What a stream has at some number. A link's payload is none if its event is gone.
pub type Item = event(Payload) | link(to: Address, payload: Payload?)

// What a read of the whole log gives. A change has the head that it left its stream with.
pub type LogEntry = event(Address, Payload) | change(stream: Text, position: Position, head: Head)

// Returns the record's payload, but only if it's the very event that `address` names.
pub fn Record.payload_for(self, address: Address) -> Payload? {
  claim match self {
    :event(stream, number, kind, data) => if stream == address.stream and number == address.number {
      result is some(payload) and payload.kind == kind and payload.data == data
    } else {
      result is none
    }
    else => result is none
  }

  :event(stream, number, kind, data) = self else return none
  if stream != address.stream or number != address.number { return none }
  Payload { kind, data }
}

// Returns where the record leads, but only if it's the very link that `address` names.
pub fn Record.target_for(self, address: Address) -> Address? {
  claim match self {
    :link(stream, number, to_stream, to_number, to_position) => if stream == address.stream
        and number == address.number {
      result is some(target)
        and target.stream == to_stream
        and target.number == to_number
        and target.position == to_position
    } else {
      result is none
    }
    else => result is none
  }

  :link(stream, number, to_stream, to_number, to_position) = self else return none
  if stream != address.stream or number != address.number { return none }
  Address { stream: to_stream, number: to_number, position: to_position }
}
