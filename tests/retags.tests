// Assets whose labels are replaced, in worked examples.

import assetsweep { ActionFailure, Asset, Change, Finding, NoSuchAsset, TagInUse, Unfinished }
import tasks
import ./helpers/audits { readers, retag, rooms, seven_assets, tags_with, walk }
import ./helpers/journal { Attempts, Journal, Problem, both, fire, withdraw }

with Attempts = Journal {}

test "a missing asset is found by a tag that was read before it was given it" {
  var reconciliation = seven_assets()
  asset = Asset { tag: "N1", room: "lab", custodian: "ann" }
  expect reconciliation.retag("scope", "N1")
    == Change { asset, old_status: :missing, new_status: :found }
  expect reconciliation.findings[0] == Finding { asset, status: :found }
  expect readers(reconciliation, "N1") == ["morning"]
  expect readers(reconciliation, "scope").is_empty()
  expect reconciliation.unknown_tags() == ["N2"]
  expect rooms(reconciliation) == ["shop: drill lathe saw", "lab: pump", "store: fan"]
  expect fire(edit reconciliation) == ["ticket pump"]
}

test "a ticket that was opened under the old tag is withdrawn under the new one" {
  var reconciliation = seven_assets()
  expect fire(edit reconciliation) == ["ticket scope", "ticket pump"]
  expect retag(edit reconciliation, "pump", "N2") == "N2: missing to misplaced"
  expect Attempts.drain().is_empty()
  expect withdraw(edit reconciliation) == ["undo ticket N2 misplaced"]
  expect withdraw(edit reconciliation).is_empty()
}

test "a missing asset stays missing until its new tag is read" {
  var reconciliation = seven_assets()
  expect retag(edit reconciliation, "pump", "N3") is none
  expect tags_with(reconciliation, :missing) == ["scope", "N3"]
  expect fire(edit reconciliation) == ["ticket scope", "ticket N3"]
  expect walk(edit reconciliation, "lab", ["N3"]) == ["N3: missing to found"]
  expect reconciliation.unknown_tags() == ["N1", "N2"]
  expect withdraw(edit reconciliation) == ["undo ticket N3 found"]
}

test "an unchecked asset stays unchecked, and its new tag's reads count once its room is covered" {
  var reconciliation = seven_assets()
  expect retag(edit reconciliation, "drill", "N2") is none
  expect readers(reconciliation, "N2") == ["hall"]
  expect reconciliation.unknown_tags() == ["N1"]
  expect walk(edit reconciliation, "shop", [])
    == ["N2: unchecked to misplaced", "lathe: unchecked to missing", "saw: unchecked to misplaced"]
}

test "a refusal changes nothing, and nor does giving an asset its own tag" {
  var reconciliation = seven_assets()
  expect reconciliation.retag("N1", "N3") fails NoSuchAsset { tag: "N1" }
  expect reconciliation.retag("scope", "pump") fails TagInUse { tag: "pump" }
  expect reconciliation.retag("ghost", "pump") fails NoSuchAsset { tag: "ghost" }
  expect reconciliation.retag("ghost", "ghost") fails NoSuchAsset { tag: "ghost" }
  expect reconciliation.retag("scope", "scope") is none

  start = seven_assets()
  expect reconciliation.findings == start.findings
  expect reconciliation.unknown_tags() == start.unknown_tags()
  expect rooms(reconciliation) == rooms(start)
  for tag in start.findings.map(finding => finding.asset.tag) + start.unknown_tags() {
    expect readers(reconciliation, tag) == readers(start, tag)
  }

  expect fire(edit reconciliation) == ["ticket scope", "ticket pump"]
}

test "an asset is retagged only by its latest tag, and tags are compared exactly" {
  var reconciliation = seven_assets()
  expect retag(edit reconciliation, "fan", "N3") is none
  expect retag(edit reconciliation, "N3", "N4") is none
  expect reconciliation.retag("fan", "N5") fails NoSuchAsset { tag: "fan" }
  expect reconciliation.retag("lathe", "N4") fails TagInUse { tag: "N4" }
  expect retag(edit reconciliation, "scope", "n1") is none
  expect reconciliation.unknown_tags() == ["N1", "N2"]
  expect rooms(reconciliation) == ["shop: drill lathe saw", "lab: n1 pump", "store: N4"]
}

test "a refusal says which tag is at fault" {
  expect "{NoSuchAsset { tag: "ghost" }}" == "no asset has the tag ghost"
  expect "{TagInUse { tag: "pump" }}" == "another asset has the tag pump"
}

test "tickets go with the asset, and not with its tag" {
  var reconciliation = seven_assets()
  expect retag(edit reconciliation, "scope", "N4") is none
  expect fire(edit reconciliation) == ["ticket N4", "ticket pump"]
  expect retag(edit reconciliation, "N4", "scope") is none
  expect retag(edit reconciliation, "scope", "N3") is none
  expect retag(edit reconciliation, "fan", "N4") is none
  expect walk(edit reconciliation, "store", []) == ["N4: unchecked to missing"]
  expect fire(edit reconciliation) == ["ticket N4"]

  expect reconciliation.fire(actions => {
    actions.add("notice", asset => if asset.custodian == "ann" { fail Problem { reason: "away" } })
  }) fails Unfinished { failures: [ActionFailure { tag: "N3", .. }], waiting: 0 }
}

test "a later read of the old tag finds the asset, and isn't an unknown tag" {
  var reconciliation = seven_assets()
  expect retag(edit reconciliation, "pump", "N3") is none
  expect walk(edit reconciliation, "lab", ["pump"]) == ["N3: missing to found"]
  expect reconciliation.unknown_tags() == ["N1", "N2"]
}

test "an asset that was found isn't missing under a tag that no sweep has read" {
  var reconciliation = seven_assets()
  expect retag(edit reconciliation, "kettle", "N3") is none
  expect retag(edit reconciliation, "N3", "N4") is none
  expect walk(edit reconciliation, "lab", []).is_empty()
  expect tags_with(reconciliation, :found) == ["N4"]
  expect readers(reconciliation, "N4") == ["morning"]
  expect reconciliation.unknown_tags() == ["N1", "N2"]
  expect fire(edit reconciliation) == ["ticket scope", "ticket pump"]
}

test "an asset that was read while unchecked isn't missing once its room is covered" {
  var reconciliation = seven_assets()
  expect retag(edit reconciliation, "saw", "N3") is none
  expect walk(edit reconciliation, "shop", ["drill", "lathe"])
    == ["drill: unchecked to found", "lathe: unchecked to found", "N3: unchecked to misplaced"]
  expect walk(edit reconciliation, "shop", ["N3"]) == ["N3: misplaced to found"]
}

test "a found asset stays found if its new tag is read elsewhere, before the retag or after" {
  var reconciliation = seven_assets()
  if each(true, false) {
    expect retag(edit reconciliation, "kettle", "N2") is none
  } else {
    expect retag(edit reconciliation, "kettle", "N3") is none
    expect walk(edit reconciliation, "corridor", ["N3"]).is_empty()
  }

  expect reconciliation.findings[2].status == :found
}

test "an asset that has turned up can still be withdrawn after another retag" {
  var reconciliation = seven_assets()
  expect fire(edit reconciliation) == ["ticket scope", "ticket pump"]
  expect retag(edit reconciliation, "scope", "N1") == "N1: missing to found"
  expect retag(edit reconciliation, "N1", "N3") is none
  expect withdraw(edit reconciliation) == ["undo ticket N3 found"]
}

test "a tag that's undone and passed on takes its reads with it" {
  var reconciliation = seven_assets()
  expect retag(edit reconciliation, "kettle", "N1") is none
  expect retag(edit reconciliation, "N1", "kettle") is none
  expect retag(edit reconciliation, "pump", "N1") == "N1: missing to found"
  expect tags_with(reconciliation, :found) == ["kettle", "N1"]
  expect readers(reconciliation, "N1") == ["morning"]
}

test "a sweep that read the old label counts, whether it's added before the retag or after" {
  var reconciliation = seven_assets()
  is_late = each(true, false)
  if is_late { expect retag(edit reconciliation, "drill", "N3") is none }
  expect walk(edit reconciliation, "shop", ["drill"], name: "late") == [
    "{if is_late { "N3" } else { "drill" }}: unchecked to found",
    "lathe: unchecked to missing",
    "saw: unchecked to misplaced",
  ]
  if not is_late { expect retag(edit reconciliation, "drill", "N3") is none }

  expect tags_with(reconciliation, :found) == ["N3", "kettle"]
  expect tags_with(reconciliation, :misplaced) == ["saw"]
  expect tags_with(reconciliation, :unchecked) == ["fan"]
  expect readers(reconciliation, "N3") == ["late"]
  expect reconciliation.unknown_tags() == ["N1", "N2"]
  expect fire(edit reconciliation) == ["ticket scope", "ticket lathe", "ticket pump"]
}

test "an asset's readers are those of all its tags, once each and in order" {
  var reconciliation = seven_assets()
  expect retag(edit reconciliation, "kettle", "N3") is none
  expect readers(reconciliation, "N3") == ["morning"]
  expect readers(reconciliation, "kettle").is_empty()
  expect reconciliation.unknown_tags() == ["N1", "N2"]
  expect walk(edit reconciliation, "corridor", ["N3"], name: "door").is_empty()
  expect tags_with(reconciliation, :found) == ["N3"]
  expect walk(edit reconciliation, "lab", ["kettle", "N3"], name: "evening").is_empty()
  expect readers(reconciliation, "N3") == ["morning", "door", "evening"]
}

test "an asset that was read under an earlier tag still says where to look for it" {
  var reconciliation = seven_assets()
  expect retag(edit reconciliation, "saw", "N4") is none
  expect walk(edit reconciliation, "shop", [])
    == ["drill: unchecked to missing", "lathe: unchecked to missing", "N4: unchecked to misplaced"]
  expect readers(reconciliation, "N4") == ["hall"]
  expect reconciliation.unknown_tags() == ["N1", "N2"]
}

test "correcting a mistaken retag leaves the lost asset missing, and its ticket open" {
  var reconciliation = seven_assets()
  expect fire(edit reconciliation) == ["ticket scope", "ticket pump"]
  expect retag(edit reconciliation, "scope", "N1") == "N1: missing to found"
  expect retag(edit reconciliation, "N1", "scope") == "scope: found to missing"
  expect reconciliation.unknown_tags() == ["N1", "N2"]
  expect retag(edit reconciliation, "pump", "N1") == "N1: missing to found"
  expect withdraw(edit reconciliation) == ["undo ticket N1 found"]
  expect fire(edit reconciliation).is_empty()
  expect tags_with(reconciliation, :missing) == ["scope"]
}

test "an undo forgets nothing that was fired or withdrawn" {
  var reconciliation = seven_assets()
  expect fire(edit reconciliation) == ["ticket scope", "ticket pump"]
  expect retag(edit reconciliation, "scope", "N1") == "N1: missing to found"
  expect withdraw(edit reconciliation) == ["undo ticket N1 found"]
  expect retag(edit reconciliation, "N1", "scope") == "scope: found to missing"
  expect Attempts.drain().is_empty()
  expect rooms(reconciliation) == ["shop: drill lathe saw", "lab: scope pump", "store: fan"]
  expect fire(edit reconciliation, ["ticket", "notice"]) == ["notice scope", "notice pump"]
  expect withdraw(edit reconciliation, ["notice"]).is_empty()
  expect walk(edit reconciliation, "lab", ["scope"], name: "evening") == ["scope: missing to found"]
  expect withdraw(edit reconciliation, ["ticket", "notice"]) == ["undo notice scope found"]
}

test "an earlier tag is in use, and an undone one is free" {
  var reconciliation = seven_assets()
  expect retag(edit reconciliation, "kettle", "N3") is none
  expect reconciliation.retag("scope", "kettle") fails TagInUse { tag: "kettle" }
  expect reconciliation.retag("kettle", "N4") fails NoSuchAsset { tag: "kettle" }
  expect retag(edit reconciliation, "N3", "kettle") is none
  expect retag(edit reconciliation, "scope", "N3") is none
  expect tags_with(reconciliation, :missing) == ["N3", "pump"]
}

test "an undo drops every tag since, and keeps those before" {
  var reconciliation = seven_assets()
  expect retag(edit reconciliation, "pump", "N2") == "N2: missing to misplaced"
  expect retag(edit reconciliation, "N2", "N1") == "N1: misplaced to found"
  expect retag(edit reconciliation, "N1", "N5") is none
  expect readers(reconciliation, "N5") == ["morning", "hall"]
  expect reconciliation.unknown_tags().is_empty()
  expect retag(edit reconciliation, "N5", "N2") == "N2: found to misplaced"
  expect readers(reconciliation, "N2") == ["hall"]
  expect reconciliation.unknown_tags() == ["N1"]
  expect reconciliation.retag("scope", "pump") fails TagInUse { tag: "pump" }
  expect retag(edit reconciliation, "scope", "N5") is none
}

test "two assets can't swap tags, even by way of a spare one" {
  var reconciliation = seven_assets()
  expect retag(edit reconciliation, "kettle", "spare") is none
  expect reconciliation.retag("scope", "kettle") fails TagInUse { tag: "kettle" }
  expect reconciliation.retag("spare", "scope") fails TagInUse { tag: "scope" }
}

test "an asset that an undo makes missing gets its first ticket, and no second" {
  var reconciliation = seven_assets()
  expect retag(edit reconciliation, "scope", "N1") == "N1: missing to found"
  expect fire(edit reconciliation) == ["ticket pump"]
  expect retag(edit reconciliation, "N1", "scope") == "scope: found to missing"
  expect fire(edit reconciliation) == ["ticket scope"]
  expect fire(edit reconciliation).is_empty()
}

test "a tag that's undone while its asset is unchecked doesn't count once the room is covered" {
  var reconciliation = seven_assets()
  expect retag(edit reconciliation, "drill", "N2") is none
  expect retag(edit reconciliation, "N2", "drill") is none
  expect walk(edit reconciliation, "shop", ["X9"])
    == ["drill: unchecked to missing", "lathe: unchecked to missing", "saw: unchecked to misplaced"]
  expect readers(reconciliation, "drill").is_empty()
  expect reconciliation.unknown_tags() == ["N1", "N2", "X9"]
}

test "a withdrawal that an undo put off is due again when the asset turns up" {
  var reconciliation = seven_assets()
  expect fire(edit reconciliation) == ["ticket scope", "ticket pump"]
  _ = retag(edit reconciliation, "scope", "N1")
  _ = retag(edit reconciliation, "N1", "scope")
  expect withdraw(edit reconciliation).is_empty()
  expect retag(edit reconciliation, "scope", "N1") == "N1: missing to found"
  expect withdraw(edit reconciliation) == ["undo ticket N1 found"]
}

test "what a deadline left waiting goes by the retags since" {
  var reconciliation = seven_assets()
  expect fire(edit reconciliation, both, stalls: ["ticket scope"]) fails Unfinished {
    failures: [ActionFailure { tag: "scope", action: "ticket", .. }],
    waiting: 2,
  }

  expect Attempts.drain() == ["ticket scope"]
  expect retag(edit reconciliation, "scope", "N3") is none
  expect retag(edit reconciliation, "pump", "N1") == "N1: missing to found"
  expect fire(edit reconciliation, both) == ["notice N3"]
  expect withdraw(edit reconciliation, both).is_empty()
}

test "a withdrawal that a deadline left waiting isn't due while an undo has its asset missing" {
  var reconciliation = seven_assets()
  _ = fire(edit reconciliation)
  _ = retag(edit reconciliation, "scope", "N1")
  _ = retag(edit reconciliation, "pump", "N2")
  expect withdraw(edit reconciliation, stalls: ["ticket"]) fails Unfinished {
    failures: [ActionFailure { tag: "N1", action: "ticket", .. }],
    waiting: 1,
  }

  expect Attempts.drain() == ["undo ticket N1 found"]
  expect retag(edit reconciliation, "N2", "pump") == "pump: misplaced to missing"
  expect tasks.limit_waits(0s, () => withdraw(edit reconciliation)).is_empty()
  expect walk(edit reconciliation, "lab", ["pump"]) == ["pump: missing to found"]
  expect withdraw(edit reconciliation) == ["undo ticket pump found"]
}
