// Two stores whose logs are written out line by line, one with only events and one with changes.
import server/scenarios { run_command }
import ../../main { with_machine }
import ./commands { ok }

// The lines that `log` has for a store. Tests pick from them by index.
pub data ExpectedLog { lines: List<Text> }

// What the command prints for these lines.
pub fn ExpectedLog.printed(self, indexes: [Int]) -> Text {
  indexes.map(i => "{@lines[i]}\n").join("")
}

// A batch's reply with these lines.
pub fn ExpectedLog.page(self, indexes: [Int], next: Int?) -> Text {
  page_of(indexes.map(i => @lines[i]), next)
}

fn page_of(lines: [Text], next: Int?) -> Text {
  events = `{"events":[` + lines.join(",") + "]"
  if next is some(position) { events + `,"next":` + "{position}}" } else { events + "}" }
}

pub const shop = ExpectedLog {
  lines: [
    `{"stream":"order-1","number":1,"position":0,"type":"placed","data":"tea"}`,
    `{"stream":"payment-1","number":1,"position":54,"type":"paid","data":"4.50"}`,
    `{"stream":"settings","number":1,"position":114,"type":"changed","data":"vat"}`,
    `{"stream":"order-2","number":1,"position":177,"type":"placed","data":"jam"}`,
    `{"stream":"order-2","number":2,"position":205,"type":"paid","data":"2.00"}`,
    `{"stream":"payment-2","number":1,"position":286,"type":"paid","data":"2.00"}`,
    `{"stream":"order-1","number":2,"position":315,"type":"shipped","data":"post"}`,
  ],
}

// Runs a scene with a store whose log has `shop`, and ends at 373.
pub fn with_shop(scene: fn()) {
  with_machine(() => {
    for command in [
      "init --segment-bytes 120 --tail-bytes 150",
      "append order-1 --expect 0 -e placed tea",
      "append payment-1 --expect 0 -e paid 4.50",
      "append settings --expect 0 -e changed vat",
      "close @payment",
      "append order-2 --expect 0 -e placed jam -e paid 2.00",
      "append payment-2 --expect 0 -e paid 2.00",
      "append order-1 --expect 1 -e shipped post",
    ] {
      _ = ok(command)
    }

    scene()
  })
}

// Removes the events with the indexes 1 and 3, and all the links of @order. The log then ends
// at 502.
pub fn remove_from_shop() {
  for command in ["truncate payment-1 1", "cap order-2 1", "uncap order-2", "truncate @order 4"] {
    _ = ok(command)
  }
}

pub const changed_shop = ExpectedLog {
  lines: [
    `{"stream":"order-2","number":1,"position":108,"type":"placed","data":"jam"}`,
    `{"stream":"order-1","position":163,"change":{"version":2,"count":0,"closed":false}}`,
    `{"stream":"settings","position":195,"change":{"version":0,"count":0,"cap":1,"closed":false}}`,
    `{"stream":"settings","number":2,"position":258,"type":"changed","data":"rate"}`,
    `{"stream":"order-2","position":289,"change":{"version":1,"count":1,"closed":true}}`,
    `{"stream":"order-1","number":3,"position":352,"type":"refunded","data":"4.50"}`,
    `{"stream":"payment-9","position":411,"change":{"version":0,"count":0,"closed":true}}`,
  ],
}

// Runs a scene with a store whose log has `changed_shop`, and ends at 445.
pub fn with_changed_shop(scene: fn()) {
  with_machine(() => {
    _ = ok("init --segment-bytes 120 --tail-bytes 150")
    result = run_command(
      "db batch",
      input: [
        `{"op":"append","stream":"order-1","expect":0,"events":`
          + `[{"type":"placed","data":"tea"},{"type":"paid","data":"4.50"}]}`,
        `{"op":"append","stream":"order-2","expect":0,"events":[{"type":"placed","data":"jam"}]}`,
        `{"op":"log","changes":true}`,
        `{"op":"truncate","stream":"order-1","through":2}`,
        `{"op":"log","changes":true,"from":163}`,
        `{"op":"cap","stream":"settings","count":1}`,
        `{"op":"append","stream":"settings","expect":0,"events":[{"type":"changed","data":"vat"}]}`,
        `{"op":"append","stream":"settings","expect":1,"events":[{"type":"changed","data":"rate"}]}`,
        `{"op":"close","stream":"order-2"}`,
        `{"op":"close","stream":"order-2"}`,
        `{"op":"uncap","stream":"order-3"}`,
        `{"op":"truncate","stream":"@order","through":1}`,
        `{"op":"append","stream":"order-1","expect":2,"events":[{"type":"refunded","data":"4.50"}]}`,
        `{"op":"close","stream":"payment-9"}`,
      ].join("\n"),
    )

    expect result.exit_code == 0
      and result.stdout.lines() == [
        `{"stream":"order-1","version":2,"count":2,"closed":false}`,
        `{"stream":"order-2","version":1,"count":1,"closed":false}`,
        page_of(
          [
            `{"stream":"order-1","number":1,"position":0,"type":"placed","data":"tea"}`,
            `{"stream":"order-1","number":2,"position":28,"type":"paid","data":"4.50"}`,
            changed_shop.lines[0],
          ],
          163,
        ),
        `{"stream":"order-1","version":2,"count":0,"closed":false}`,
        changed_shop.page([1], 195),
        `{"stream":"settings","version":0,"count":0,"cap":1,"closed":false}`,
        `{"stream":"settings","version":1,"count":1,"cap":1,"closed":false}`,
        `{"stream":"settings","version":2,"count":1,"cap":1,"closed":false}`,
        `{"stream":"order-2","version":1,"count":1,"closed":true}`,
        `{"stream":"order-2","version":1,"count":1,"closed":true}`,
        `{"stream":"order-3","version":0,"count":0,"closed":false}`,
        `{"stream":"@order","version":3,"count":2,"closed":false}`,
        `{"stream":"order-1","version":3,"count":1,"closed":false}`,
        `{"stream":"payment-9","version":0,"count":0,"closed":true}`,
      ]

    scene()
  })
}
