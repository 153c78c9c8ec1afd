// Audits that are walked again, in worked examples.

import assetsweep { ActionFailure, NoSuchAsset, Sweep, Unfinished }
import tasks
import ./helpers/audits { add, hall, morning, readers, rooms, seven_assets }
import ./helpers/journal { Attempts, Journal, both, fire, withdraw }

with Attempts = Journal {}

const noon = Sweep { name: "noon", rooms: ["shop"], tags: ["lathe", "pump", "X9"] }
const evening = Sweep { name: "evening", rooms: ["lab"], tags: ["pump", "scope"] }

test "sweeps that tell nothing new change no status, but still count as readers" {
  var reconciliation = seven_assets()
  expect rooms(reconciliation) == ["shop: drill lathe saw", "lab: scope pump", "store: fan"]
  expect add(edit reconciliation, []).is_empty()
  expect add(edit reconciliation, [morning]).is_empty()
  expect readers(reconciliation, "kettle") == ["morning", "morning"]
}

test "each round fires for the assets that are missing by then, and withdraws for the rest" {
  var reconciliation = seven_assets()
  expect fire(edit reconciliation, ["ticket"]) == ["ticket scope", "ticket pump"]

  expect add(edit reconciliation, [noon]) == [
    "drill: unchecked to missing",
    "lathe: unchecked to found",
    "pump: missing to misplaced",
    "saw: unchecked to misplaced",
  ]

  expect Attempts.drain().is_empty()
  expect reconciliation.unknown_tags() == ["N1", "N2", "X9"]
  expect readers(reconciliation, "pump") == ["noon"]
  expect rooms(reconciliation) == ["lab: scope", "shop: drill", "store: fan"]

  expect fire(edit reconciliation, both) == ["notice scope", "ticket drill", "notice drill"]

  expect withdraw(edit reconciliation, both) == ["undo ticket pump misplaced"]

  expect withdraw(edit reconciliation, both).is_empty()

  expect add(edit reconciliation, [evening])
    == ["scope: missing to found", "pump: misplaced to found"]

  expect withdraw(edit reconciliation, ["notice", "ticket"])
    == ["undo notice scope found", "undo ticket scope found"]

  expect fire(edit reconciliation, ["ticket", "notice", "log"]) == ["log drill"]
  expect rooms(reconciliation) == ["shop: drill", "store: fan"]
}

test "a status that an asset only passes through in one call isn't reported" {
  store = Sweep { name: "store", rooms: ["store"], tags: [] }
  dock = Sweep { name: "dock", rooms: [], tags: ["fan"] }
  var reconciliation = seven_assets()
  is_one_call = each(true, false)
  if is_one_call {
    expect add(edit reconciliation, [store, dock]) == ["fan: unchecked to misplaced"]
  } else {
    expect add(edit reconciliation, [store]) == ["fan: unchecked to missing"]
    expect add(edit reconciliation, [dock]) == ["fan: missing to misplaced"]
  }

  expect fire(edit reconciliation, ["ticket"]) == ["ticket scope", "ticket pump"]

  expect withdraw(edit reconciliation, ["ticket"]).is_empty()
}

test "an asset that becomes missing gets its actions, wherever it stands in the register" {
  var reconciliation = seven_assets()
  expect fire(edit reconciliation, ["ticket"]) == ["ticket scope", "ticket pump"]

  expect add(edit reconciliation, [Sweep { name: "back", rooms: ["store", "shop"], tags: [] }]) == [
    "drill: unchecked to missing",
    "lathe: unchecked to missing",
    "fan: unchecked to missing",
    "saw: unchecked to misplaced",
  ]

  expect rooms(reconciliation) == ["lab: scope pump", "shop: drill lathe", "store: fan"]

  expect fire(edit reconciliation, ["ticket"], stalls: ["ticket lathe"]) fails Unfinished {
    failures: [ActionFailure { tag: "lathe", action: "ticket", .. }],
    waiting: 1,
  }

  expect Attempts.drain() == ["ticket drill", "ticket lathe"]

  expect fire(edit reconciliation, ["ticket"]) == ["ticket fan"]
}

test "an asset that turns up gets no more actions, and one that was cut off is withdrawn" {
  var reconciliation = seven_assets()
  expect fire(edit reconciliation, both, stalls: ["ticket scope"]) fails Unfinished {
    failures: [ActionFailure { tag: "scope", action: "ticket", .. }],
    waiting: 2,
  }

  expect Attempts.drain() == ["ticket scope"]

  _ = add(edit reconciliation, [evening])
  expect fire(edit reconciliation, both).is_empty()

  expect withdraw(edit reconciliation, both) == ["undo ticket scope found"]
}

test "with an empty register, every tag is unknown and there's nothing to do" {
  var reconciliation = assetsweep.reconcile([], [morning])
  expect add(edit reconciliation, [hall]).is_empty()
  expect reconciliation.findings.is_empty() and rooms(reconciliation).is_empty()
  expect reconciliation.unknown_tags() == ["kettle", "N1", "saw", "N2"]
  expect fire(edit reconciliation).is_empty()
  expect withdraw(edit reconciliation).is_empty()
  expect reconciliation.retag("kettle", "N3") fails NoSuchAsset { tag: "kettle" }
}
