// What the log holds.
import bytes { Bytes }
import ./stream { Head, Number }

pub type Record =
  | event(stream: Str, number: Number, kind: Str, data: Str)
  // A stream's whole head, after a cap, a truncation or a close.
  | changed(stream: Str, head: Head)

pub Record is Bytes
