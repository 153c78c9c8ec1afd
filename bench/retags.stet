// Replaces 1,000 labels among a million assets, all of which have been looked for.

import assetsweep { Asset, Change, Sweep }

const asset_count = 1_000_000
const room_count = 20_000
const retag_count = 1_000

shared type Counter { count: Int = 0 }

fn Counter.add(edit self, amount: Int) { @count += amount }
fn Counter.total(self) -> Int { @count }

shared port OpenTickets = Counter { add, total }

data WrongAnswer { about: Text }

fn old_label(number: Int) -> Text { "tag {number}" }

fn present_label(number: Int) -> Text {
  if number < retag_count { "new {number}" } else { old_label(number) }
}

// Each asset has its present label read, in its own room.
fn sweep_of(room: Int) -> Sweep {
  Sweep {
    name: "sweep {room}",
    rooms: ["room {room}"],
    tags: List.filled_by(asset_count / room_count, i => present_label(room + i * room_count)),
  }
}

fn register(label: fn(Int) -> Text) -> List<Asset> {
  List.filled_by(asset_count, n => Asset { tag: label(n), room: "room {n % room_count}" })
}

fn main() {
  sweeps = List.filled_by(room_count, sweep_of)
  var reconciliation = assetsweep.reconcile(register(old_label), sweeps)
  with OpenTickets = Counter {} {
    reconciliation.fire(actions => actions.add("ticket", _ => OpenTickets.add(1)))
    if OpenTickets.total() != retag_count { fail WrongAnswer { about: "tickets" } }

    started = Clock.monotonic()
    for n in 0..retag_count {
      asset = Asset { tag: present_label(n), room: "room {n}" }
      change = reconciliation.retag(old_label(n), asset.tag)
      if change != Change { asset, old_status: :missing, new_status: :found } {
        fail WrongAnswer { about: asset.tag }
      }
    }

    Console.print("retagging took {Clock.monotonic() - started}")
    reconciliation.withdraw(withdrawals => withdrawals.add("ticket", (_, _) => OpenTickets.add(-1)))
    if OpenTickets.total() != 0 { fail WrongAnswer { about: "withdrawals" } }
  }

  if not reconciliation.unknown_tags().is_empty() { fail WrongAnswer { about: "unknown tags" } }
  if reconciliation.findings != assetsweep.reconcile(register(present_label), sweeps).findings {
    fail WrongAnswer { about: "statuses" }
  }
}
