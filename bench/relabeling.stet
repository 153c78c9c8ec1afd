// Gives unread tags to 10,000 of a million assets, each of which three sweeps have read.

import assetsweep { Asset, Sweep }

const asset_count = 1_000_000
const room_size = 50
const retag_count = 10_000

data WrongAnswer { about: Text }
data TooSlow { time: Duration, retags_done: Int }

// As RFID tags do, they have 24 characters and differ only at the end.
fn label(number: Int) -> Text { "E28011606000020{number.zero_pad(9)}" }

fn sweep_of(room: Int) -> Sweep {
  Sweep {
    name: "sweep {room}",
    rooms: ["room {room}"],
    tags: List.filled_by(room_size, i => label(room * room_size + i)),
  }
}

fn main() {
  register = List.filled_by(asset_count, n => Asset { tag: label(n), room: "room {n / room_size}" })
  sweeps = List.filled_by(3 * asset_count / room_size, i => sweep_of(i / 3))
  started = Clock.monotonic()
  var reconciliation = assetsweep.reconcile(register, sweeps)
  reconciled = Clock.monotonic()
  for n in 0..retag_count {
    if reconciliation.retag(label(n), label(asset_count + n)) is not none {
      fail WrongAnswer { about: label(n) }
    }

    time = Clock.monotonic() - reconciled
    if time > 3s { fail TooSlow { time, retags_done: n + 1 } }
  }

  retagging = Clock.monotonic() - reconciled
  Console.print("reconciling took {reconciled - started}, and retagging took {retagging}")
  if reconciliation.assets(:found).size != asset_count { fail WrongAnswer { about: "statuses" } }
}
