// Audits that are walked again, in worked examples.

import assetsweep {
  ActionFailure, Asset, DuplicateAction, Reconciliation, Sweep, Unfinished, reconcile,
}
import tasks

shared type Journal { entries: List<Text> = [] }

fn Journal.note(edit self, entry: Str) { @entries.push(entry) }

// Returns what's been tried since it was last asked.
fn Journal.drain(edit self) -> List<Text> { replace(edit @entries, []) }

shared port Attempts = Journal { note, drain }

with Attempts = Journal {}

const morning = Sweep { name: "morning", rooms: ["lab"], tags: ["kettle"] }
const hall = Sweep { name: "hall", rooms: ["corridor"], tags: ["saw"] }
const noon = Sweep { name: "noon", rooms: ["shop"], tags: ["lathe", "pump", "X9"] }
const evening = Sweep { name: "evening", rooms: ["lab"], tags: ["pump", "scope"] }

const both: List<Text> = ["ticket", "notice"]

// The scope and the pump are missing, the kettle is found, and the rest are unchecked.
fn audit() -> Reconciliation {
  register = [
    Asset { tag: "scope", room: "lab" },
    Asset { tag: "drill", room: "shop" },
    Asset { tag: "kettle", room: "lab" },
    Asset { tag: "lathe", room: "shop" },
    Asset { tag: "fan", room: "store" },
    Asset { tag: "pump", room: "lab" },
    Asset { tag: "saw", room: "shop" },
  ]

  reconcile(register, [morning, hall])
}

fn add(edit reconciliation: Reconciliation, sweeps: [Sweep]) -> List<Text> {
  reconciliation.add_sweeps(sweeps).map(change => {
    "{change.asset.tag}: {change.old_status.name} to {change.new_status.name}"
  })
}

fn rooms(reconciliation: Reconciliation) -> List<Text> {
  reconciliation.rooms_to_walk().map(each => {
    "{each.room}: {each.assets.map(asset => asset.tag).join(" ")}"
  })
}

fn readers(reconciliation: Reconciliation, tag: Str) -> List<Text> {
  reconciliation.sweeps_that_read(tag).map(sweep => sweep.name)
}

data Problem {}

// Every attempt works but the one that `breaks`, and the one that `stalls` until a deadline cuts it
// off.
fn attempt(entry: Str, stalls: Text?, breaks: Text? = none) {
  Attempts.note(entry)
  if entry == breaks { fail Problem {} }
  if entry == stalls and tasks.sleep(1h) is not :woke { fail Problem {} }
}

fn fire(edit reconciliation: Reconciliation, names: List<Text>, stalls: Text? = none) {
  tasks.limit_waits(10s, () => reconciliation.fire(actions => {
    for name in names {
      actions.add(name, asset => attempt("{name} {asset.tag}", stalls))
    }
  }))
}

fn withdraw(
  edit reconciliation: Reconciliation,
  names: List<Text>,
  stalls: Text? = none,
  breaks: Text? = none,
) {
  tasks.limit_waits(10s, () => reconciliation.withdraw(withdrawals => {
    for name in names {
      withdrawals.add(name, (asset, status) => {
        attempt("undo {name} {asset.tag} {status.name}", stalls, breaks)
      })
    }
  }))
}

test "sweeps that tell nothing new change no status, but still count as readers" {
  var reconciliation = audit()
  expect rooms(reconciliation) == ["shop: drill lathe saw", "lab: scope pump", "store: fan"]
  expect add(edit reconciliation, []).is_empty()
  expect add(edit reconciliation, [morning]).is_empty()
  expect readers(reconciliation, "kettle") == ["morning", "morning"]
}

test "each round fires for the assets that are missing by then, and withdraws for the rest" {
  var reconciliation = audit()
  fire(edit reconciliation, ["ticket"])
  expect Attempts.drain() == ["ticket scope", "ticket pump"]

  expect add(edit reconciliation, [noon]) == [
    "drill: unchecked to missing",
    "lathe: unchecked to found",
    "pump: missing to misplaced",
    "saw: unchecked to misplaced",
  ]

  expect Attempts.drain().is_empty()
  expect reconciliation.unknown_tags() == ["X9"]
  expect readers(reconciliation, "pump") == ["noon"]
  expect rooms(reconciliation) == ["lab: scope", "shop: drill", "store: fan"]

  fire(edit reconciliation, both)
  expect Attempts.drain() == ["notice scope", "ticket drill", "notice drill"]

  withdraw(edit reconciliation, both)
  expect Attempts.drain() == ["undo ticket pump misplaced"]

  withdraw(edit reconciliation, both)
  expect Attempts.drain().is_empty()

  expect add(edit reconciliation, [evening])
    == ["scope: missing to found", "pump: misplaced to found"]

  withdraw(edit reconciliation, ["notice", "ticket"])
  expect Attempts.drain() == ["undo notice scope found", "undo ticket scope found"]

  fire(edit reconciliation, ["ticket", "notice", "log"])
  expect Attempts.drain() == ["log drill"]
  expect rooms(reconciliation) == ["shop: drill", "store: fan"]
}

test "a status that an asset only passes through in one call isn't reported" {
  store = Sweep { name: "store", rooms: ["store"], tags: [] }
  dock = Sweep { name: "dock", rooms: [], tags: ["fan"] }
  var reconciliation = audit()
  is_one_call = each(true, false)
  if is_one_call {
    expect add(edit reconciliation, [store, dock]) == ["fan: unchecked to misplaced"]
  } else {
    expect add(edit reconciliation, [store]) == ["fan: unchecked to missing"]
    expect add(edit reconciliation, [dock]) == ["fan: missing to misplaced"]
  }

  fire(edit reconciliation, ["ticket"])
  expect Attempts.drain() == ["ticket scope", "ticket pump"]

  withdraw(edit reconciliation, ["ticket"])
  expect Attempts.drain().is_empty()
}

test "an asset that becomes missing gets its actions, wherever it stands in the register" {
  var reconciliation = audit()
  fire(edit reconciliation, ["ticket"])
  expect Attempts.drain() == ["ticket scope", "ticket pump"]

  expect add(edit reconciliation, [Sweep { name: "back", rooms: ["store", "shop"], tags: [] }]) == [
    "drill: unchecked to missing",
    "lathe: unchecked to missing",
    "fan: unchecked to missing",
    "saw: unchecked to misplaced",
  ]

  expect rooms(reconciliation) == ["lab: scope pump", "shop: drill lathe", "store: fan"]

  expect fire(edit reconciliation, ["ticket"], stalls: "ticket lathe") fails Unfinished {
    failures: [ActionFailure { tag: "lathe", action: "ticket", .. }],
    waiting: 1,
  }

  expect Attempts.drain() == ["ticket drill", "ticket lathe"]

  fire(edit reconciliation, ["ticket"])
  expect Attempts.drain() == ["ticket fan"]
}

test "an asset that turns up gets no more actions, and one that was cut off is withdrawn" {
  var reconciliation = audit()
  expect fire(edit reconciliation, both, stalls: "ticket scope") fails Unfinished {
    failures: [ActionFailure { tag: "scope", action: "ticket", .. }],
    waiting: 2,
  }

  expect Attempts.drain() == ["ticket scope"]

  _ = add(edit reconciliation, [evening])
  fire(edit reconciliation, both)
  expect Attempts.drain().is_empty()

  withdraw(edit reconciliation, both)
  expect Attempts.drain() == ["undo ticket scope found"]
}

test "a withdrawal that fails or is cut off isn't retried, and holds up no other" {
  var reconciliation = audit()
  fire(edit reconciliation, both)
  _ = add(edit reconciliation, [evening])
  expect Attempts.drain().size == 4

  expect withdraw(edit reconciliation, both, stalls: "undo ticket scope found") fails Unfinished {
    failures: [ActionFailure { tag: "scope", action: "ticket", reason: "Problem" }],
    waiting: 2,
  }

  expect Attempts.drain() == ["undo ticket scope found"]

  expect withdraw(edit reconciliation, both, breaks: "undo notice scope found") fails Unfinished {
    failures: [ActionFailure { tag: "scope", action: "notice", reason: "Problem" }],
    waiting: 0,
  }

  expect Attempts.drain()
    == ["undo notice scope found", "undo ticket pump found", "undo notice pump found"]

  withdraw(edit reconciliation, both)
  expect Attempts.drain().is_empty()
}

test "a withdrawal isn't used up while its asset is missing, by a refusal, or past a deadline" {
  var reconciliation = audit()
  fire(edit reconciliation, ["ticket"])
  expect Attempts.drain().size == 2

  withdraw(edit reconciliation, ["ticket"])
  _ = add(edit reconciliation, [evening])
  expect withdraw(edit reconciliation, ["ticket", "ticket"]) fails DuplicateAction {
    name: "ticket",
  }

  tasks.limit_waits(1s, () => {
    _ = tasks.sleep(2s)
    withdraw(edit reconciliation, ["Ticket"])
    expect withdraw(edit reconciliation, ["ticket"]) fails Unfinished { failures: [], waiting: 2 }
  })

  expect Attempts.drain().is_empty()

  withdraw(edit reconciliation, ["ticket"])
  expect Attempts.drain() == ["undo ticket scope found", "undo ticket pump found"]
}
