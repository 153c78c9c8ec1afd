// What one call of `fire` leaves for the next, in worked examples.

import assetsweep {
  ActionFailure, Asset, DuplicateAction, Reconciliation, Sweep, Unfinished, reconcile,
}
import tasks

shared type Journal { entries: List<Text> = [] }

fn Journal.note(edit self, entry: Str) { @entries.push(entry) }

// Returns what's been tried since it was last asked.
fn Journal.drain(edit self) -> List<Text> { replace(edit @entries, []) }

shared port Attempts = Journal { note, drain }

with Attempts = Journal {}

// Unless more tags are read, the scope, the drill and the lathe are missing.
fn audit(tags: List<Text> = ["kettle"]) -> Reconciliation {
  register = ["scope", "kettle", "drill", "lathe"].map(tag => Asset { tag, room: "lab" })
  reconcile(register, [Sweep { name: "lab", rooms: ["lab"], tags }])
}

fn fire(edit reconciliation: Reconciliation, names: List<Text>) {
  reconciliation.fire(actions => {
    for name in names {
      actions.add(name, asset => Attempts.note("{name} {asset.tag}"))
    }
  })
}

test "a call that repeats a name is refused, and uses up nothing" {
  var reconciliation = audit()
  expect fire(edit reconciliation, ["ticket", "notice", "notice", "ticket"]) fails DuplicateAction {
    name: "notice",
  }

  expect Attempts.drain().is_empty()

  fire(edit reconciliation, ["ticket", "notice"])
  expect Attempts.drain() == [
    "ticket scope", "notice scope", "ticket drill", "notice drill", "ticket lathe", "notice lathe",
  ]
}

test "a repeated name is refused even if no asset is missing" {
  var reconciliation = audit(["scope", "kettle", "drill", "lathe"])
  expect fire(edit reconciliation, ["ticket", "notice", "notice", "ticket"]) fails DuplicateAction {
    name: "notice",
  }
}

test "a repeated name is refused even past a deadline" {
  var reconciliation = audit()
  tasks.limit_waits(0s, () => {
    expect fire(edit reconciliation, ["", "ticket", ""]) fails DuplicateAction { name: "" }
  })
}
