// Sends requests to `batch`, all at once or one at a time.
import server/scenarios { CommandResult, run_command }

pub fn append_request(stream: Str, expected: Int) -> Text {
  `{"op":"append","stream":"`
    + stream
    + `","expect":`
    + "{expected}"
    + `,"events":[{"type":"t","data":"d"}]}`
    + "\n"
}

pub fn expect_replies(requests: [Text], replies: [Text]) {
  expect run_command("db batch", input: requests.join("\n"))
    == CommandResult { stdout: replies.join("\n") + "\n" }
}

pub fn run_batch(requests: [Text]) {
  expect run_command("db batch", input: requests.join("")).exit_code == 0
}

// Sends one request to an open batch, and returns its reply.
pub fn ask(process: scenarios.HostProcess, request: Str) -> Text {
  reply_to(process, "{request.trim()}\n")
}

// Sends an open batch exactly this input, and returns what it prints next.
pub fn reply_to(process: scenarios.HostProcess, input: Str) -> Text {
  answered = process.stdout().size
  process.type_text(input)
  expect scenarios.becomes_true(
    5s,
    () => process.stdout().size > answered or process.exit_code() is not none,
  )
  expect process.stderr() == ""
  process.stdout()[answered..].trim()
}

// Ends an open batch's input. It has to exit with this code, and print nothing more.
pub fn expect_end(process: scenarios.HostProcess, exit_code: Int) {
  printed = process.stdout()
  process.close_input()
  expect process.wait_for_exit(1m) == exit_code and process.stdout() == printed
}
