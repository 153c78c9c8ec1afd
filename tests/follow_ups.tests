// Audits that are walked again, in worked examples.

import assetsweep {
  ActionFailure, Asset, DuplicateAction, Reconciliation, Sweep, Unfinished, reconcile,
}
import tasks
import ./helpers/journal { Attempts, Journal, both, fire, withdraw }

with Attempts = Journal {}

const morning = Sweep { name: "morning", rooms: ["lab"], tags: ["kettle"] }
const hall = Sweep { name: "hall", rooms: ["corridor"], tags: ["saw"] }
const noon = Sweep { name: "noon", rooms: ["shop"], tags: ["lathe", "pump", "X9"] }
const evening = Sweep { name: "evening", rooms: ["lab"], tags: ["pump", "scope"] }

// The scope and the pump are missing, the kettle is found, and the rest are unchecked.
fn audit() -> Reconciliation {
  register = [
    Asset { tag: "scope", room: "lab" },
    Asset { tag: "drill", room: "shop" },
    Asset { tag: "kettle", room: "lab" },
    Asset { tag: "lathe", room: "shop" },
    Asset { tag: "fan", room: "store" },
    Asset { tag: "pump", room: "lab" },
    Asset { tag: "saw", room: "shop" },
  ]

  reconcile(register, [morning, hall])
}

fn add(edit reconciliation: Reconciliation, sweeps: [Sweep]) -> List<Text> {
  reconciliation.add_sweeps(sweeps).map(change => {
    "{change.asset.tag}: {change.old_status.name} to {change.new_status.name}"
  })
}

fn rooms(reconciliation: Reconciliation) -> List<Text> {
  reconciliation.rooms_to_walk().map(each => {
    "{each.room}: {each.assets.map(asset => asset.tag).join(" ")}"
  })
}

fn readers(reconciliation: Reconciliation, tag: Str) -> List<Text> {
  reconciliation.sweeps_that_read(tag).map(sweep => sweep.name)
}

test "sweeps that tell nothing new change no status, but still count as readers" {
  var reconciliation = audit()
  expect rooms(reconciliation) == ["shop: drill lathe saw", "lab: scope pump", "store: fan"]
  expect add(edit reconciliation, []).is_empty()
  expect add(edit reconciliation, [morning]).is_empty()
  expect readers(reconciliation, "kettle") == ["morning", "morning"]
}

test "each round fires for the assets that are missing by then, and withdraws for the rest" {
  var reconciliation = audit()
  expect fire(edit reconciliation, ["ticket"]) == ["ticket scope", "ticket pump"]

  expect add(edit reconciliation, [noon]) == [
    "drill: unchecked to missing",
    "lathe: unchecked to found",
    "pump: missing to misplaced",
    "saw: unchecked to misplaced",
  ]

  expect Attempts.drain().is_empty()
  expect reconciliation.unknown_tags() == ["X9"]
  expect readers(reconciliation, "pump") == ["noon"]
  expect rooms(reconciliation) == ["lab: scope", "shop: drill", "store: fan"]

  expect fire(edit reconciliation, both) == ["notice scope", "ticket drill", "notice drill"]

  expect withdraw(edit reconciliation, both) == ["undo ticket pump misplaced"]

  expect withdraw(edit reconciliation, both).is_empty()

  expect add(edit reconciliation, [evening])
    == ["scope: missing to found", "pump: misplaced to found"]

  expect withdraw(edit reconciliation, ["notice", "ticket"])
    == ["undo notice scope found", "undo ticket scope found"]

  expect fire(edit reconciliation, ["ticket", "notice", "log"]) == ["log drill"]
  expect rooms(reconciliation) == ["shop: drill", "store: fan"]
}

test "a status that an asset only passes through in one call isn't reported" {
  store = Sweep { name: "store", rooms: ["store"], tags: [] }
  dock = Sweep { name: "dock", rooms: [], tags: ["fan"] }
  var reconciliation = audit()
  is_one_call = each(true, false)
  if is_one_call {
    expect add(edit reconciliation, [store, dock]) == ["fan: unchecked to misplaced"]
  } else {
    expect add(edit reconciliation, [store]) == ["fan: unchecked to missing"]
    expect add(edit reconciliation, [dock]) == ["fan: missing to misplaced"]
  }

  expect fire(edit reconciliation, ["ticket"]) == ["ticket scope", "ticket pump"]

  expect withdraw(edit reconciliation, ["ticket"]).is_empty()
}

test "an asset that becomes missing gets its actions, wherever it stands in the register" {
  var reconciliation = audit()
  expect fire(edit reconciliation, ["ticket"]) == ["ticket scope", "ticket pump"]

  expect add(edit reconciliation, [Sweep { name: "back", rooms: ["store", "shop"], tags: [] }]) == [
    "drill: unchecked to missing",
    "lathe: unchecked to missing",
    "fan: unchecked to missing",
    "saw: unchecked to misplaced",
  ]

  expect rooms(reconciliation) == ["lab: scope pump", "shop: drill lathe", "store: fan"]

  expect fire(edit reconciliation, ["ticket"], stalls: ["ticket lathe"]) fails Unfinished {
    failures: [ActionFailure { tag: "lathe", action: "ticket", .. }],
    waiting: 1,
  }

  expect Attempts.drain() == ["ticket drill", "ticket lathe"]

  expect fire(edit reconciliation, ["ticket"]) == ["ticket fan"]
}

test "an asset that turns up gets no more actions, and one that was cut off is withdrawn" {
  var reconciliation = audit()
  expect fire(edit reconciliation, both, stalls: ["ticket scope"]) fails Unfinished {
    failures: [ActionFailure { tag: "scope", action: "ticket", .. }],
    waiting: 2,
  }

  expect Attempts.drain() == ["ticket scope"]

  _ = add(edit reconciliation, [evening])
  expect fire(edit reconciliation, both).is_empty()

  expect withdraw(edit reconciliation, both) == ["undo ticket scope found"]
}

test "a withdrawal that fails or is cut off isn't retried, and holds up no other" {
  var reconciliation = audit()
  expect fire(edit reconciliation, both).size == 4
  _ = add(edit reconciliation, [evening])

  expect withdraw(edit reconciliation, both, stalls: ["undo ticket scope found"]) fails Unfinished {
    failures: [ActionFailure { tag: "scope", action: "ticket", reason: "stalls" }],
    waiting: 2,
  }

  expect Attempts.drain() == ["undo ticket scope found"]

  expect withdraw(edit reconciliation, both, breaks: ["undo notice scope found"]) fails Unfinished {
    failures: [ActionFailure { tag: "scope", action: "notice", reason: "breaks" }],
    waiting: 0,
  }

  expect Attempts.drain()
    == ["undo notice scope found", "undo ticket pump found", "undo notice pump found"]

  expect withdraw(edit reconciliation, both).is_empty()
}

test "a withdrawal isn't used up while its asset is missing, by a refusal, or past a deadline" {
  var reconciliation = audit()
  expect fire(edit reconciliation, ["ticket"]).size == 2

  expect withdraw(edit reconciliation, ["ticket"]).is_empty()
  _ = add(edit reconciliation, [evening])
  expect withdraw(edit reconciliation, ["ticket", "ticket"]) fails DuplicateAction {
    name: "ticket",
  }

  tasks.limit_waits(1s, () => {
    _ = tasks.sleep(2s)
    expect withdraw(edit reconciliation, ["Ticket"]).is_empty()
    expect withdraw(edit reconciliation, ["ticket"]) fails Unfinished { failures: [], waiting: 2 }
  })

  expect Attempts.drain().is_empty()

  expect withdraw(edit reconciliation, ["ticket"])
    == ["undo ticket scope found", "undo ticket pump found"]
}
