import assetsweep { Asset, DuplicateTag, Finding, Status, Sweep, reconcile }

fn sweep(rooms: [Text], tags: [Text]) -> Sweep { Sweep { name: "walk", rooms, tags } }

// The status of a scope that's recorded in the lab.
fn scope_status(sweeps: [Sweep]) -> Status {
  reconcile([Asset { tag: "scope", room: "lab" }], sweeps).findings[0].status
}

test "an asset is missing if every sweep of its room failed to read it" {
  expect scope_status([sweep(["lab"], [])]) == :missing
  expect scope_status([sweep(["lab"], ["kettle"]), sweep(["hall", "lab"], [])]) == :missing
}

test "one read is enough, whichever sweep of the room made it" {
  expect scope_status([sweep(["lab"], ["scope"]), sweep(["lab"], [])]) == :found
  expect scope_status([sweep(["lab"], []), sweep(["hall", "lab"], ["scope"])]) == :found
}

test "an asset that's also caught from the corridor is still found" {
  expect scope_status([sweep(["hall"], ["scope"]), sweep(["lab"], ["scope"])]) == :found
}

test "an asset that was only read elsewhere is misplaced" {
  expect scope_status([sweep(["lab"], []), sweep(["hall"], ["scope"])]) == :misplaced
  expect scope_status([sweep(["lab"], []), sweep([], ["scope"])]) == :misplaced
}

test "an asset whose room nobody covered is unchecked, even if it was read" {
  expect scope_status([]) == :unchecked
  expect scope_status([sweep(["hall"], [])]) == :unchecked
  expect scope_status([sweep(["hall"], ["scope"])]) == :unchecked
}

test "tags and rooms are compared exactly" {
  expect scope_status([sweep(["Lab"], [])]) == :unchecked
  expect scope_status([sweep(["lab"], ["SCOPE"])]) == :missing
}

test "a register that has a tag twice is refused, even if the rows are the same" {
  scope = Asset { tag: "scope", room: "lab" }
  second = Asset { tag: "scope", room: each("lab", "shop") }
  expect reconcile([scope, second], []) fails DuplicateTag { tag: "scope" }
}

test "the refusal names the tag that's repeated" {
  register = ["lathe", "scope", "drill", "scope", "fan"].map(tag => Asset { tag, room: "lab" })
  expect reconcile(register, []) fails DuplicateTag { tag: "scope" }
  expect "{DuplicateTag { tag: "scope" }}"
    == "the register has more than one asset with the tag scope"
}

test "an empty tag counts as a tag" {
  blank = Asset { tag: "", room: "lab" }
  scope = Asset { tag: "scope", room: "lab" }
  sweeps = [sweep(["lab"], [""])]
  reconciliation = reconcile([blank, scope], sweeps)
  expect reconciliation.findings.map(finding => finding.status) == [:found, :missing]
  expect reconciliation.unknown_tags().is_empty()
  expect reconcile([blank, scope, blank], sweeps) fails DuplicateTag { tag: "" }
}

// With so few names, generated sweeps often overlap and repeat themselves. The register never has
// the tag `stray` or the room `hall`.
type Tag = scope | lathe | drill | stray
type Room = lab | shop | store | hall
type Home = Room where it != :hall
data Walk { rooms: List<Room>, tags: List<Tag> }

// The spec's words, with no index.
fn plain_status(asset: Asset, sweeps: [Sweep]) -> Status {
  of_its_room = sweeps.filter(each => each.rooms.has(asset.room))
  if of_its_room.is_empty() { return :unchecked }
  if of_its_room.any(each => each.tags.has(asset.tag)) { return :found }
  if sweeps.any(each => each.tags.has(asset.tag)) { :misplaced } else { :missing }
}

test "it agrees with a plain search, in either order" (homes: [Home; 3], walks: List<Walk>) {
  register = List.filled_by(3, i => Asset { tag: Tag.all[i].name, room: homes[i].name })
  sweeps = walks.map(walk => {
    sweep(walk.rooms.map(room => "{room.name}"), walk.tags.map(tag => "{tag.name}"))
  })

  reconciliation = reconcile(register, sweeps)
  expected = register.map(asset => Finding { asset, status: plain_status(asset, sweeps) })
  expect reconciliation.findings == expected
  expect reconcile(register, sweeps.reversed()).findings == expected
  for status in Status.all {
    expect reconciliation.assets(status)
      == register.filter(asset => plain_status(asset, sweeps) == status)
  }
}
