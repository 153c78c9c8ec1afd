import assetsweep { Asset, RoomToWalk, Sweep, reconcile }

test "the room with the most to look for comes first" {
  scope = Asset { tag: "scope", room: "lab", custodian: "ann" }
  drill = Asset { tag: "drill", room: "shop" }
  lathe = Asset { tag: "lathe", room: "shop" }
  reconciliation =
    reconcile([scope, lathe, drill], [Sweep { name: "lab", rooms: ["lab"], tags: [] }])
  expect reconciliation.rooms_to_walk() == [
    RoomToWalk { room: "shop", assets: [lathe, drill] },
    RoomToWalk { room: "lab", assets: [scope] },
  ]
}

test "a tie goes to the room that the register names first, even in a row that was found" {
  register = [
    Asset { tag: "lathe", room: "shop" },
    Asset { tag: "scope", room: "lab" },
    Asset { tag: "drill", room: "shop" },
  ]

  reconciliation = reconcile(register, [Sweep { name: "shop", rooms: ["shop"], tags: ["lathe"] }])
  expect reconciliation.rooms_to_walk().map(each => each.room) == ["shop", "lab"]
}

test "many rooms that tie stay in the register's order" {
  register = List.filled_by(300, i => Asset { tag: "{i}", room: "room {(i * 7) % 300}" })
  expect reconcile(register, []).rooms_to_walk()
    == register.map(asset => RoomToWalk { room: asset.room, assets: [asset] })
}

test "a room whose assets are all found or misplaced needs no walk" {
  register = [Asset { tag: "scope", room: "lab" }, Asset { tag: "pump", room: "lab" }]
  sweeps = [
    Sweep { name: "lab", rooms: ["lab"], tags: ["scope"] },
    Sweep { name: "hall", rooms: ["hall"], tags: ["pump"] },
  ]

  expect reconcile(register, sweeps).rooms_to_walk().is_empty()
  expect reconcile([], sweeps).rooms_to_walk().is_empty()
}
