// What the log holds.
import bytes { Bytes }
import ./stream { Number }

pub type Record = event(stream: Str, number: Number, kind: Str, data: Str)

pub Record is Bytes
