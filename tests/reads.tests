import assetsweep { Asset, Reconciliation, Sweep, reconcile }

fn audit() -> Reconciliation {
  register = [Asset { tag: "scope", room: "lab" }, Asset { tag: "lathe", room: "lab" }]
  sweeps = [
    Sweep { name: "north", rooms: ["hall", "store"], tags: ["kettle", "scope", "scope"] },
    Sweep { name: "lab", rooms: ["lab"], tags: [] },
    Sweep { name: "south", rooms: ["shop"], tags: ["fan", "scope", "kettle"] },
  ]

  reconcile(register, sweeps)
}

test "the sweeps that read a misplaced asset say where to look for it" {
  reconciliation = audit()
  readers = reconciliation.sweeps_that_read("scope")
  expect readers.map(sweep => "{sweep.name}: {sweep.rooms.join(" ")}")
    == ["north: hall store", "south: shop"]
}

test "a missing asset has no readers, and nor does a tag that isn't registered" {
  reconciliation = audit()
  expect reconciliation.sweeps_that_read("lathe").is_empty()
  expect reconciliation.sweeps_that_read("kettle").is_empty()
}

test "tags that aren't in the register are listed once each" {
  expect audit().unknown_tags() == ["kettle", "fan"]
}

test "an unchecked asset that was read still has its readers" {
  hall = Sweep { name: "hall", rooms: ["hall"], tags: ["crate"] }
  reconciliation = reconcile([Asset { tag: "crate", room: "store" }], [hall])
  expect reconciliation.findings[0].status == :unchecked
  expect reconciliation.sweeps_that_read("crate").map(sweep => copy sweep) == [hall]
}

test "a sweep that covered no room still counts as having read its tags" {
  dock = Sweep { name: "dock", rooms: [], tags: ["kettle", "scope"] }
  reconciliation = reconcile([Asset { tag: "scope", room: "lab" }], [dock])
  expect reconciliation.unknown_tags() == ["kettle"]
  expect reconciliation.sweeps_that_read("scope").map(sweep => copy sweep) == [dock]
}

test "a tag that's spelled another way is unknown" {
  lab = Sweep { name: "lab", rooms: ["lab"], tags: ["SCOPE", "scope ", ""] }
  reconciliation = reconcile([Asset { tag: "scope", room: "lab" }], [lab])
  expect reconciliation.unknown_tags() == ["SCOPE", "scope ", ""]
  expect reconciliation.sweeps_that_read("scope").is_empty()
}

// With so few names, generated sweeps often share a name, overlap and repeat themselves.
type Name = morning | noon
type Tag = scope | lathe | drill | kettle
type Room = lab | shop | hall
data Row { tag: Tag, room: Room }
data Walk { name: Name, rooms: List<Room>, tags: List<Tag> }

test "the reads agree with a plain search" (rows: List<Row>, walks: List<Walk>) {
  var register = List<Asset>()
  for row in rows {
    if register.any(asset => asset.tag == row.tag.name) { continue }
    register.push(Asset { tag: row.tag.name, room: row.room.name })
  }

  sweeps = walks.map(walk => Sweep {
    name: walk.name.name,
    rooms: walk.rooms.map(room => "{room.name}"),
    tags: walk.tags.map(tag => "{tag.name}"),
  })

  reconciliation = reconcile(register, sweeps)
  registered = register.map(asset => asset.tag)
  for tag in Tag.all {
    expect reconciliation.sweeps_that_read(tag.name).map(sweep => copy sweep)
      == sweeps.filter(sweep => registered.has(tag.name) and sweep.tags.has(tag.name))
  }

  var unknown = List<Text>()
  for tag in sweeps.flat_map(sweep => sweep.tags) {
    if not registered.has(tag) and not unknown.has(tag) { unknown.push(tag) }
  }

  expect reconciliation.unknown_tags() == unknown
}
