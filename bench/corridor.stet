// Retags the 100 assets of a lab, and then reads them from the corridor 20,000 times.

import assetsweep { Asset, Sweep }
import ./checks { TooSlow, WrongAnswer }

const asset_count = 100
const sweep_count = 20_000
const limit = 2s

// The lab is swept again, for the new tags, after this many of the corridor's sweeps.
fn run(lab_after: Int) {
  old_tags = List.filled_by(asset_count, n => "old {n}")
  new_tags = List.filled_by(asset_count, n => "new {n}")
  register = old_tags.map(tag => Asset { tag, room: "lab" })
  first = Sweep { name: "first", rooms: ["lab"], tags: old_tags }
  var reconciliation = assetsweep.reconcile(register, [first])
  for n, tag in old_tags { _ = reconciliation.retag(tag, new_tags[n]) }

  second = [Sweep { name: "second", rooms: ["lab"], tags: new_tags }]
  corridor = [Sweep { name: "corridor", rooms: ["corridor"], tags: new_tags }]
  started = Clock.monotonic()
  for n in 0..sweep_count {
    if n == lab_after { _ = reconciliation.add_sweeps(second) }
    _ = reconciliation.add_sweeps(corridor)

    time = Clock.monotonic() - started
    if time > limit { fail TooSlow { about: "{n + 1} sweeps", time, limit } }
  }

  Console.print("adding took {Clock.monotonic() - started}")
  if reconciliation.assets(:found).size != asset_count { fail WrongAnswer { about: "statuses" } }
}

fn main() {
  run(0)
  run(sweep_count / 2)
}
