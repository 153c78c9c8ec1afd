// Walks a million assets again in small sweeps, and fires and withdraws after each one.

import assetsweep { Asset, Reconciliation, Sweep }
import ./checks { Counter, OpenTickets, TooSlow, WrongAnswer }

const asset_count = 1_000_000
const room_count = 20_000
const follow_up_count = 1_000
const limit = 10s

// Half of the assets share one warehouse, and the rest are 25 to a room.
fn room_of(number: Int) -> Text {
  if number < asset_count / 2 { "room {number % room_count}" } else { "warehouse" }
}

fn tags(first: Int, step: Int, count: Size) -> List<Text> {
  List.filled_by(count, i => "tag {first + i * step}")
}

// Every walk passes these, so they have thousands of readers.
fn tags_by_the_corridor() -> List<Text> { tags(asset_count - 5, 1, 5) }

// They leave the odd rooms and the warehouse unchecked, and the assets of the even rooms missing.
fn first_sweeps() -> List<Sweep> {
  List.filled_by(room_count / 2, i => Sweep {
    name: "first {i}",
    rooms: ["room {i * 2}"],
    tags: tags_by_the_corridor(),
  })
}

// It reads 20 of a room's 25 assets, and covers the warehouse too.
fn follow_up(room: Int) -> Sweep {
  Sweep {
    name: "again {room}",
    rooms: ["room {room}", "warehouse"],
    tags: tags(room, room_count, 20) + tags_by_the_corridor(),
  }
}

fn update_tickets(edit reconciliation: Reconciliation) {
  reconciliation.withdraw(withdrawals => withdrawals.add("ticket", (_, _) => OpenTickets.add(-1)))
  reconciliation.fire(actions => actions.add("ticket", _ => OpenTickets.add(1)))
}

fn main() {
  register = List.filled_by(asset_count, n => Asset { tag: "tag {n}", room: room_of(n) })
  var sweeps = first_sweeps()
  var reconciliation = assetsweep.reconcile(register, sweeps)
  var adding = 0s, acting = 0s, change_count = 0
  with OpenTickets = Counter {} {
    update_tickets(edit reconciliation)
    for room in 0..follow_up_count {
      sweep = follow_up(room)
      started = Clock.monotonic()
      change_count += reconciliation.add_sweeps([sweep]).size
      added = Clock.monotonic()
      update_tickets(edit reconciliation)
      adding += added - started
      acting += Clock.monotonic() - added
      sweeps.push(sweep)
    }

    if OpenTickets.total() != reconciliation.assets(:missing).size {
      fail WrongAnswer { about: "tickets" }
    }
  }

  Console.print("adding took {adding}, and firing and withdrawing took {acting}")
  if adding > limit { fail TooSlow { about: "adding", time: adding, limit } }

  // The whole warehouse changes, with 20 assets of each even room and all 25 of each odd one.
  if change_count != asset_count / 2 + follow_up_count / 2 * (20 + 25) {
    fail WrongAnswer { about: "changes" }
  }

  if reconciliation.findings != assetsweep.reconcile(register, sweeps).findings {
    fail WrongAnswer { about: "statuses" }
  }

  // After the warehouse come the rooms that weren't walked again, which tie, and then the others.
  rooms = reconciliation.rooms_to_walk()
  if rooms.size != room_count + 1 or rooms[0].assets.size != asset_count / 2 - 5 {
    fail WrongAnswer { about: "the warehouse" }
  }

  for i, each in rooms[1..] {
    room = (i + follow_up_count) % room_count
    if each.room != "room {room}"
        or each.assets.size != if room < follow_up_count { 5 } else { 25 } {
      fail WrongAnswer { about: each.room }
    }
  }
}
