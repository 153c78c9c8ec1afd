// Retags 10,000 of a million assets that three sweeps have each found. No sweep has read the new
// tags, so no status changes.

import assetsweep { Asset, Sweep }
import ./checks { TooSlow, WrongAnswer }

const asset_count = 1_000_000
const room_size = 50
const retag_count = 10_000
const limit = 3s

// As RFID tags do, they have 24 characters and differ only at the end.
fn tag_of(number: Int) -> Text { "E28011606000020{number.zero_pad(9)}" }

fn sweep_of(room: Int) -> Sweep {
  Sweep {
    name: "sweep {room}",
    rooms: ["room {room}"],
    tags: List.filled_by(room_size, i => tag_of(room * room_size + i)),
  }
}

fn main() {
  register =
    List.filled_by(asset_count, n => Asset { tag: tag_of(n), room: "room {n / room_size}" })
  sweeps = List.filled_by(3 * asset_count / room_size, i => sweep_of(i / 3))
  started = Clock.monotonic()
  var reconciliation = assetsweep.reconcile(register, sweeps)
  reconciled = Clock.monotonic()
  for n in 0..retag_count {
    if reconciliation.retag(tag_of(n), tag_of(asset_count + n)) is not none {
      fail WrongAnswer { about: tag_of(n) }
    }

    time = Clock.monotonic() - reconciled
    if time > limit { fail TooSlow { about: "{n + 1} retags", time, limit } }
  }

  retagging = Clock.monotonic() - reconciled
  Console.print("reconciling took {reconciled - started}, and retagging took {retagging}")
  if reconciliation.assets(:found).size != asset_count { fail WrongAnswer { about: "statuses" } }
}
