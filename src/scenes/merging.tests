// Merging index files, which nobody who reads or writes should notice.
import server/scenarios { check_all_or_nothing, check_concurrent, run_command }
import ../folder
import ./helpers/commands { Example, fill_level, ok, reads, with_orders }
import ./helpers/files { index_files }

test "a reader isn't disturbed by a merge" with scenarios {
  with_orders(() => {
    fill_level()
    check_concurrent(Example.read.arguments, Example.append.arguments, reads: reads)
  })
}

test "merged files are removed, but not while there's a reader" with scenarios {
  with_orders(() => {
    fill_level()
    scenarios.write_file("db/files/README", "This isn't the store's.")
    scenarios.main_host().run_function(() => folder.inspect("db", _ => {
      expect run_command(Example.append.arguments).exit_code == 0
      expect index_files().size == 5
    }))

    _ = ok("append c --expect 0 -e a b")
    expect index_files() == ["00000005.index"]
    expect scenarios.read_file("db/files/README") is not none
  })
}

test "whatever fails in a merge, the append that began it is there whole or not at all"
    with scenarios {
  with_orders(() => {
    fill_level()

    // The merge replaces these. If removing them fails, they stay until the next writer's turn.
    replaced = List.filled_by(4, i => "db/files/0000000{i + 1}.index")
    check_all_or_nothing(Example.append.arguments, reads: reads, ignored_files: replaced)
  })
}

test "whatever fails in a merge, the truncation that began it is there whole or not at all"
    with scenarios {
  with_orders(() => {
    fill_level()
    _ = ok("truncate order-1 1")
    check_all_or_nothing(
      Example.truncate.arguments,
      reads: reads,
      ignored_files: List.filled_by(5, i => "db/files/0000000{i + 1}.index"),
    )
  })
}
