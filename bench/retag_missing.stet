// Retags the 1,000 missing assets among a million. Their new tags have been read, so each is found,
// and its ticket is withdrawn.

import assetsweep { Asset, Change, Sweep }
import ./checks { Counter, OpenTickets, WrongAnswer }

const asset_count = 1_000_000
const room_count = 20_000
const retag_count = 1_000

fn old_tag(number: Int) -> Text { "tag {number}" }

fn present_tag(number: Int) -> Text {
  if number < retag_count { "new {number}" } else { old_tag(number) }
}

// Each asset has its present tag read, in its own room.
fn sweep_of(room: Int) -> Sweep {
  Sweep {
    name: "sweep {room}",
    rooms: ["room {room}"],
    tags: List.filled_by(asset_count / room_count, i => present_tag(room + i * room_count)),
  }
}

fn register(tag_of: fn(Int) -> Text) -> List<Asset> {
  List.filled_by(asset_count, n => Asset { tag: tag_of(n), room: "room {n % room_count}" })
}

fn main() {
  sweeps = List.filled_by(room_count, sweep_of)
  var reconciliation = assetsweep.reconcile(register(old_tag), sweeps)
  with OpenTickets = Counter {} {
    reconciliation.fire(actions => actions.add("ticket", _ => OpenTickets.add(1)))
    if OpenTickets.total() != retag_count { fail WrongAnswer { about: "tickets" } }

    started = Clock.monotonic()
    for n in 0..retag_count {
      asset = Asset { tag: present_tag(n), room: "room {n}" }
      change = reconciliation.retag(old_tag(n), asset.tag)
      if change != Change { asset, old_status: :missing, new_status: :found } {
        fail WrongAnswer { about: asset.tag }
      }
    }

    Console.print("retagging took {Clock.monotonic() - started}")
    reconciliation.withdraw(withdrawals => withdrawals.add("ticket", (_, _) => OpenTickets.add(-1)))
    if OpenTickets.total() != 0 { fail WrongAnswer { about: "withdrawals" } }
  }

  if not reconciliation.unknown_tags().is_empty() { fail WrongAnswer { about: "unknown tags" } }
  if reconciliation.findings != assetsweep.reconcile(register(present_tag), sweeps).findings {
    fail WrongAnswer { about: "statuses" }
  }
}
