// Removes the files that a store no longer needs, and no others.
import io
import ./disk { Stamp }
import ./file_names { file_in, files_in, marker_name }
import ./folder { wait_for_readers }
import ./index_file
import ./log
import ./manifest { Manifest, first_write_marker, load_manifest }

// Whether a store with this stamp ever gives a file this name.
spec fn could_choose(stamp: Stamp?, name: Str) -> Bool {
  name == marker_name(stamp) or any id: Size {
    id >= 1 and (name == log.file_name(id) or name == index_file.file_name(id))
  }
}

// Removes the files that a durable manifest doesn't name: those that were replaced, and those of a
// run that didn't commit. If there's still a reader after `wait`, it may need those that were
// replaced, so they're left for the next writer. Returns how many were left.
pub fn sweep(folder: Path, manifest: Manifest, wait: Duration = 0s) -> Size {
  claim before remove_file(_, name) { not manifest.file_names().has(name) }
  claim before remove_file(_, name) { could_choose(manifest.settings.stamp, name) }

  var in_use = manifest.file_names()
  if first_write_marker(manifest) is some(name) { in_use.add(name) }
  unused = io.list_names(files_in(folder)).filter(name => not in_use.has(name))
  for name in unused {
    if why_unused(manifest, name) is :uncommitted { remove_file(folder, name) }
  }

  replaced = unused.filter(name => why_unused(manifest, name) is :replaced)
  if replaced.is_empty() { return 0 }
  if not wait_for_readers(folder, wait) { return replaced.size }
  for name in replaced { remove_file(folder, name) }
  0
}

type Unused = uncommitted | replaced | not_ours

// Ids only rise, so no manifest up to this one has named a file whose id hasn't been given out.
fn why_unused(manifest: Manifest, name: Str) -> Unused {
  match file_names.parse(name) {
    some(:segment(id)) => if id >= manifest.log.next_id { :uncommitted } else { :replaced }
    some(:index(id)) => if id >= manifest.index.next_id { :uncommitted } else { :replaced }
    some(:marker(stamp)) => if stamp == manifest.settings.stamp { :replaced } else { :not_ours }
    none => :not_ours
  }
}

fn remove_file(folder: Path, name: Str) { io.remove(file_in(folder, name), durable: false) }

// Frees all that wasn't committed. On a full disk that can't wait for the next commit, since it
// takes the room that the commit needs. Returns the manifest that's saved.
pub fn give_back_room(folder: Path) -> Manifest {
  manifest = load_manifest(folder)  // A save that failed may still have replaced it.
  _ = sweep(folder, manifest)
  log.cut_uncommitted(files_in(folder), manifest.log)
  manifest
}
