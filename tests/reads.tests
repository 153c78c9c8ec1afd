import assetsweep { Asset, Reconciliation, Sweep, reconcile }

fn audit() -> Reconciliation {
  register = [Asset { tag: "scope", room: "lab" }, Asset { tag: "lathe", room: "lab" }]
  sweeps = [
    Sweep { name: "north", rooms: ["hall", "store"], tags: ["kettle", "scope", "scope"] },
    Sweep { name: "lab", rooms: ["lab"], tags: [] },
    Sweep { name: "south", rooms: ["shop"], tags: ["fan", "scope", "kettle"] },
  ]

  reconcile(register, sweeps)
}

test "the sweeps that read a misplaced asset say where to look for it" {
  reconciliation = audit()
  readers = reconciliation.sweeps_that_read("scope")
  expect readers.map(sweep => "{sweep.name}: {sweep.rooms.join(" ")}")
    == ["north: hall store", "south: shop"]
}

test "a missing asset has no readers, and nor does a tag that isn't registered" {
  reconciliation = audit()
  expect reconciliation.sweeps_that_read("lathe").is_empty()
  expect reconciliation.sweeps_that_read("kettle").is_empty()
}

test "tags that aren't in the register are listed once each" {
  expect audit().unknown_tags() == ["kettle", "fan"]
}
