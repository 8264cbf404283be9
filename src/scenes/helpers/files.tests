// Looks at a store's files, and changes them behind the program's back.
import bytes
import io
import server/scenarios
import ../../frame
import ../../manifest { Manifest }

pub fn stored_files(folder: Str = "db") -> List<Text> {
  scenarios.main_host()
    .edit_disk(disk => disk.files.keys().filter(name => name.starts_with("{folder}/")))
}

pub fn index_files() -> List<Text> {
  scenarios.main_host()
    .run_function(() => io.list_names("db/files"))
    .filter(name => name.ends_with(".index"))
}

pub fn disk_has(text: Str) -> Bool {
  scenarios.main_host().edit_disk(disk => disk.files.any((_, contents) => contents.contains(text)))
}

pub fn saved_manifest() -> Manifest {
  framed = scenarios.read_file_bytes("db/manifest") else panic("there's a store")
  body = frame.body_of(framed, 0) else panic("its manifest is whole")
  bytes.try_decode<Manifest>(body) else panic("it's a manifest")
}

pub fn set_free_bytes(count: Int) {
  scenarios.main_host().edit_disk(disk => disk.free_bytes = count)
}

// Each of the store's files, under its path inside the folder.
pub type Backup = Map<Text, List<u8>>

pub fn back_up(folder: Str = "db") -> Backup {
  Map.of(
    stored_files(folder),
    name => (
      Text(name.trim_prefix("{folder}/")),
      scenarios.read_file_bytes(name) else panic("it's listed"),
    ),
  )
}

// `in_place` writes over the files that are there, as `rsync --inplace --delete` does.
pub type Restore = afresh | in_place

pub fn restore(backup: Backup, how: Restore = :afresh, folder: Str = "db") {
  scenarios.main_host().run_function(() => put_back(backup, how, "./{folder}"))
}

fn put_back(backup: Backup, how: Restore, folder: Path) {
  if how is :afresh { io.remove_tree(folder) }
  io.make_folders("{folder}/files")
  for name in io.list_names("{folder}/files") {
    if not backup.has("files/{name}") { io.remove("{folder}/files/{name}") }
  }

  for name, contents in backup {
    file = io.open_to_write(folder.inside(name) else panic("it's a path inside the store"))
    file.resize(0)
    file.write_at(0, contents)
  }
}
