// Runs commands on the store in db/, and has the small store that most scenes start from.
import server/scenarios { CommandResult, run_command }
import ../../main { with_machine }
import ../../store { Store }
import ../../writer
import ./files { disk_has, index_files }

// Runs a command on the store, expects it to succeed, and returns what it printed.
pub fn ok(arguments: Str) -> Text {
  result = run_command("db {arguments}")
  expect result.exit_code == 0 and result.stderr == ""
  result.stdout
}

pub fn failure(exit_code: Int, message: Str) -> CommandResult {
  CommandResult { exit_code, stderr: "streamlog: {message}\n" }
}

// Returns each position in what a command printed.
pub fn positions(output: Str) -> List<Int> {
  output.split_text(`"position":`)
    .list()[1..]
    .map(rest => rest.cut(',').0.to_int() else panic("a position"))
}

pub fn start_follower(options: Str = "") -> scenarios.HostProcess {
  scenarios.start_command("db log --follow {options}", has_piped_output: true)
}

// Runs a scene with a store of tiny files, in which order-1 has two events and order-2 has one.
pub fn with_orders(scene: fn()) {
  with_machine(() => {
    _ = ok("init --segment-bytes 100 --tail-bytes 50")
    _ = ok("append order-1 --expect 0 -e placed tea -e paid 4.50")
    _ = ok("append order-2 --expect 0 -e placed jam")
    scene()
  })
}

// Leaves three index files, so that the next one starts a merge.
pub fn fill_level() {
  _ = ok("append a --expect 0 -e one 1 -e two 2 -e three 3")

  expect index_files().size == 3
}

// A command of each kind, for the store that `with_orders` makes.
pub table Example | arguments: Str {
  append          | "db append order-1 --expect 2 -e sent post -e received thanks"
  append_other    | "db append order-2 --expect 1 -e paid 3.00"
  truncate        | "db truncate order-1 2"
  close           | "db close order-1"
  scavenge        | "db scavenge"
  reindex         | "db reindex"
  read            | "db read order-1"
  log             | "db log"
}

// Commands that need a store.
pub fn store_commands() -> List<Text> {
  Example.all.map(example => Text(example.arguments)) + ["db verify", "db batch"]
}

pub const order_reads: List<Text> = [
  "db read order-1", "db info order-1", "db read order-2", "db read @order",
]

// Between them, these show all that can be read of the orders.
pub const reads: List<Text> = order_reads + ["db log", "db log --backward", "db log --changes"]

pub fn read_all(commands: [Text] = reads) -> List<Text> {
  commands.map(command => run_command(command).stdout)
}

// Takes a writer's turn, and gives up just short of saving the manifest. `write` has to put the
// word "uncommitted" in the log. Meanwhile `log --changes` has to print just `committed`.
pub fn write_and_give_up<E>(committed: Str, write: fn(edit Store) fails E) {
  writer.change_once("db", (edit store) => {
    write(edit store)
    _ = store.commit()
    scenarios.wait(2s)
    expect disk_has("uncommitted") and ok("log --changes") == committed
    fail NoAnswer {}
  }) catch NoAnswer(_) {}
}
