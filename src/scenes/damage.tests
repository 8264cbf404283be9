// Damaged and missing files are reported, and a reindex replaces a damaged index.
import io
import server/scenarios { run_command }
import ../main { with_machine }
import ./helpers/commands { ok, read_all, reads, store_commands, with_orders }
import ./helpers/files { stored_files }

// Leaves a scavenged segment, an unscavenged one, two index files and a tail.
fn age_store() {
  _ = ok("truncate order-1 1")
  _ = ok("scavenge")
  _ = ok("append order-2 --expect 1 -e paid 3.00")
  _ = ok("append plain --expect 0 -e a b")
}

type Harm = flip(bit: u8) | cut | remove

// Returns the name of the file that was harmed.
fn damage(file: u8, at: u16, harm: Harm) -> Text {
  files = stored_files()
  name = files[file % files.size]
  scenarios.main_host().edit_disk(disk => {
    offset = Int(at) % disk.files[name].size
    match harm {
      :flip(bit) => disk.files[name][offset] ^= u8(1) << (bit % 8)
      :cut => disk.files[name].truncate(offset)
      :remove => _ = disk.files.swap_remove(name)
    }
  })

  name
}

test "damage to any file is reported, and never read as something else" (
  file: u8,
  at: u16,
  harm: Harm,
) with scenarios {
  with_orders(() => {
    age_store()
    before = read_all()
    name = damage(file, at, harm)
    expect run_command("db verify").exit_code == 3
    for i, command in reads {
      result = run_command(command)
      expect if result.exit_code == 0 {
        result.stdout == before[i]
      } else {
        result.exit_code == 3 and before[i].starts_with(result.stdout)
      }
    }

    expect run_command("db init").exit_code == 2
    if name.ends_with(".index") {
      _ = ok("reindex")
      _ = ok("verify")
      expect read_all() == before
    }
  })
}

test "neither a scavenge nor a reindex covers up damage" (file: u8, at: u16, harm: Harm)
    with scenarios {
  with_orders(() => {
    age_store()
    _ = ok("truncate order-2 1")
    name = damage(file, at, harm)
    expect run_command("db scavenge").exit_code == 3
    if not name.ends_with(".index") { expect run_command("db reindex").exit_code == 3 }
    expect run_command("db verify").exit_code == 3
  })
}

test "whatever fails in a reindex, nothing that can be read changes" with scenarios {
  with_orders(() => {
    age_store()
    before = read_all()
    simulate(() => { _ = run_command("db reindex") })
    expect read_all() == before
    _ = ok("verify")
  })
}

test "a store that has lost its manifest is damaged, and not a wrong folder" with scenarios {
  with_orders(() => {
    scenarios.remove_file("db/manifest")
    result = run_command("db verify")
    expect result.exit_code == 3 and result.stderr.contains("manifest")
  })
}

test "a manifest that isn't one is reported as damaged" with scenarios {
  with_machine(() => {
    scenarios.write_file("db/manifest", "not a manifest\n")
    scenarios.write_file("db/files/00000001.segment", "not a segment\n")
    result = run_command("db info order-1")
    expect result.exit_code == 3 and result.stdout == "" and result.stderr.contains("damaged")
  })
}

table Remains       | is_store: Bool {
  nothing           | false
  empty_files       | false
  strangers_file    | false
  only_files        | true
  only_manifest     | true
  manifest_no_files | true
}

fn leave(remains: Remains) {
  if remains is not :only_manifest | :manifest_no_files { io.remove("db/manifest") }
  if remains is not :only_files { io.remove_tree("db/files") }
  if remains is :empty_files | :strangers_file | :manifest_no_files { io.make_folders("db/files") }
  if remains is :strangers_file { io.save("db/files/README", "This isn't the store's.") }
}

test "any part of a store is a damaged store, and init works wherever it's advised" with scenarios {
  remains = each(Remains.all)
  with_orders(() => {
    scenarios.main_host().run_function(() => leave(remains))
    for command in store_commands() {
      expect run_command(command).exit_code == if remains.is_store { 3 } else { 2 }
    }

    expect run_command("db init").exit_code == if remains.is_store { 2 } else { 0 }
  })
}
