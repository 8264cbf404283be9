// The manifest says what a store has. Saving a new one is what commits a change.
import bytes { Bytes }
import io
import ./disk { Stamp }
import ./file_names { file_in, has_file, manifest_in, marker_name }
import ./frame
import ./history { History }
import ./index
import ./index_file
import ./log

pub type ByteCount = Size where it >= 1

// `segment_bytes` is the size at which a segment is full. `tail_bytes` is how much of the log it
// takes for a commit to seal a new index file, and so bounds what opening a store has to replay.
// `stamp` tells this store's files from another's.
pub data Settings { segment_bytes: ByteCount, tail_bytes: ByteCount, stamp: Stamp? = none }

// Names all the files of a store, and how much of each counts.
pub data Manifest {
  settings: Settings,
  log: log.State = log.State {},
  index: index.State = index.State {},
  history: History = History {},
}

pub Manifest is Bytes { is_saved = true }

pub fn Manifest.file_names(self) -> Set<Text> {
  // A file that was left out would be removed.
  claim every segment in @log.segments { result.has(log.file_name(segment.id)) }
  claim every file in @index.files { result.has(index_file.file_name(file.id)) }

  Set.of(
    @log.segments.map(segment => log.file_name(segment.id))
      + @index.files.map(file => index_file.file_name(file.id))
  )
}

// Another store's manifest is found out by the stamp in the files that it names, but a new store's
// names none. So its first writer leaves a file with this name, to say whose files the others are.
pub fn first_write_marker(manifest: Manifest) -> Text? {
  if manifest.log.end > 0 { return none }
  marker_name(manifest.settings.stamp)
}

pub data WrongManifest {}

pub WrongManifest is Shown {
  fn text(self) -> LogLine {
    "the manifest is an empty store's, and doesn't belong to these files"
  }
}

// Returns the saved manifest, once it's durable and is known to belong with the files.
pub fn load_manifest(folder: Path) -> Manifest {
  manifest = read_manifest(folder)

  // Whoever saved it may have been killed before it was durable. If we showed or built on a commit
  // that a power cut then undid, its event numbers would be used again.
  io.sync(folder)

  // The marker is made before any other file, so a reader has to look for it after them.
  if first_write_marker(manifest) is some(name)
      and has_file(folder, file => file is :segment(_) | :index(_))
      and not io.exists(file_in(folder, name)) {
    fail WrongManifest {}
  }

  manifest
}

// Unlike `load_manifest`, this only checks that the file is whole.
pub fn read_manifest(folder: Path) -> Manifest {
  saved = io.read(manifest_in(folder))
  body = frame.body_of(saved, 0) else fail disk.Damaged { file: "the manifest", offset: 0 }
  bytes.try_decode<Manifest>(body) else fail disk.Damaged { file: "the manifest", offset: 0 }
}

pub fn save_manifest(folder: Path, manifest: Manifest) {
  claim if succeeds { io.save(path: manifest_in(folder), durable: true) returned _ }

  var framed = List<u8>()
  frame.put(edit framed, bytes.encode(manifest), 0)
  io.save(manifest_in(folder), framed)
}
