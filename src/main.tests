// Tests of the command line and the exit codes. Like those in scenes/, which has a file for each
// other subject, they run the real main on a simulated machine.
import tasks
import server/scenarios { run_command }
import ./scenes/helpers/commands { failure, store_commands, with_orders }

// Runs a scene on a machine that has the program, and no store yet.
pub fn with_machine(scene: fn()) { scenarios.run(main, autostart: false, scene) }

test "each kind of failure has its exit code" with scenarios {
  with_orders(() => {
    expect run_command("db append order-1 --expect 1 -e a b")
      == failure(1, "refused: the stream is at version 2")
    expect run_command("db init") == failure(2, "there's a store in that folder already")
    expect run_command(each("none info a", "none append a --expect 0 -e a b"))
      == failure(2, "there's no store in that folder. Make one with init")
    for arguments in ["append a --expect 0", "append a -e a b", "read ''", "read a --from -1"] {
      expect run_command("db {arguments}").exit_code == 2
    }

    scenarios.write_file("db/manifest", "")
    expect run_command("db info order-1").exit_code == 3
  })
}

test "of several runs that make a store in one folder, one does" with scenarios {
  with_machine(() => {
    results = simulate(only: [], () => tasks.map_index(3, _ => run_command("db init")))
    expect results.map(result => result.exit_code).sorted() == [0, 2, 2]
  })
}

test "a file is the wrong folder for every command" with scenarios {
  with_machine(() => {
    scenarios.write_file("db", "This isn't a folder.")
    for command in store_commands() + ["db init"] { expect run_command(command).exit_code == 2 }
  })
}

test "log rejects a wrong command line" with scenarios {
  with_orders(() => {
    for options in [
      "--category ''",
      "--category order-1",
      "--category @order",
      "--from -1",
      "--limit -1",
      "--follow --backward",
    ] {
      result = run_command("db log {options}")
      expect result.exit_code == 2 and result.stdout == ""
    }
  })
}
