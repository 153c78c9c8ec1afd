// Reconciles a million assets, with sweeps of the shapes that a slow design would choke on.

import assetsweep { Asset, Status, Sweep, Unfinished }
import tasks
import ./checks { Counter, OpenTickets, WrongAnswer }

const asset_count = 1_000_000
const room_count = 20_000

// The status that the sweeps below are made to give an asset.
fn intended(number: Int) -> Status { Status.all[number % 4] }

// Half of the missing assets share one warehouse, and no sweep covers the attic.
fn room_of(number: Int) -> Text {
  if intended(number) is :unchecked { return "attic" }
  if number % 8 == 2 { "warehouse" } else { "room {number % room_count}" }
}

fn tags_with(status: Status, first: Int, step: Int) -> List<Text> {
  var tags = List<Text>()
  for number in first..asset_count by step {
    if intended(number) == status { tags.push("tag {number}") }
  }

  tags
}

// Each room has a sweep that also covers the warehouse. Two more span the whole site.
fn sweeps() -> List<Sweep> {
  var all = List.filled_by(room_count, room => Sweep {
    name: "sweep {room}",
    rooms: ["room {room}", "warehouse"],
    tags: tags_with(:found, room, room_count),
  })

  every_room = List.filled_by(room_count, room => "room {room}")
  all.push(Sweep { name: "site", rooms: every_room, tags: tags_with(:found, 0, 1) })
  all.push(Sweep { name: "corridors", rooms: ["corridors"], tags: tags_with(:misplaced, 0, 1) })
  all
}

fn main() {
  register = List.filled_by(asset_count, n => Asset { tag: "tag {n}", room: room_of(n) })
  var reconciliation = assetsweep.reconcile(register, sweeps())
  for number, asset in register {
    status = reconciliation.findings[number].status
    readers = reconciliation.sweeps_that_read(asset.tag).size
    expected_readers = match status {
      :found => 2
      :misplaced => 1
      :missing | :unchecked => 0
    }

    if status != intended(number) or readers != expected_readers {
      fail WrongAnswer { about: asset.tag }
    }
  }

  if not reconciliation.unknown_tags().is_empty() { fail WrongAnswer { about: "unknown tags" } }

  var waiting = 0
  tasks.limit_waits(0s, () => {
    reconciliation.fire(actions => actions.add("ticket", _ => {}))
  }) catch Unfinished(unfinished) {
    waiting = unfinished.waiting
  }

  if waiting != asset_count / 4 { fail WrongAnswer { about: "the number waiting" } }

  with OpenTickets = Counter {} {
    reconciliation.fire(actions => actions.add("ticket", _ => OpenTickets.add(1)))
    if OpenTickets.total() != asset_count / 4 { fail WrongAnswer { about: "tickets" } }
  }
}
