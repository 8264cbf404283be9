// Where a store's files are, and how to tell them from a user's.
//
//     DIR/manifest   names the files, and how much of each counts. Saving it commits a change
//     DIR/files/     has the segments and the index files, and a marker until the first commit
import io
import ./disk { Stamp }
import ./index_file
import ./log

pub fn manifest_in(folder: Path) -> Path { "{folder}/manifest" }

pub fn files_in(folder: Path) -> Path { "{folder}/files/" }

pub fn file_in(folder: Path, name: Str) -> Path { "{folder}/files/{name}" }

pub fn marker_name(stamp: Stamp?) -> Text {
  if stamp is some(number) { "{number}.first" } else { "unstamped.first" }
}

// What a name in files/ stands for.
pub type StoreFile = segment(id: Size) | index(id: Size) | marker(stamp: Stamp?)

// Returns none unless this is the very name that some store would give a file.
pub fn parse(name: Str) -> StoreFile? {
  if name == marker_name(none) { return :marker(none) }
  number = try Size.of(try name.cut('.').0.parse_digits(10))
  if number == 0 { return none }
  if name == log.file_name(number) { return :segment(number) }
  if name == index_file.file_name(number) { return :index(number) }
  stamp = try Stamp.of(number)
  if name == marker_name(stamp) { :marker(stamp) } else { none }
}

// Whether files/ has such a file, of this store or of any other.
pub fn has_file(folder: Path, is_wanted: fn(StoreFile) -> Bool) -> Bool {
  io.exists(files_in(folder))
    and io.list_names(files_in(folder)).any(name => parse(name) is some(file) and is_wanted(file))
}

test parse {
  "00000017.segment" => :segment(17)
  "123456789.index"  => :index(123456789)
  "7.first"          => :marker(7)
  "unstamped.first"  => :marker(none)
  "00000000.segment" => none
  "17.segment"       => none
  "000000017.index"  => none
  "0.first"          => none
  "07.first"         => none
  "4294967296.first" => none
}
