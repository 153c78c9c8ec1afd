// The audits that worked examples start from, and a reconciliation's answers as short texts.

import assetsweep { Asset, Change, Reconciliation, Status, Sweep, reconcile }

// N1 and N2 aren't in the register.
pub const morning = Sweep { name: "morning", rooms: ["lab"], tags: ["kettle", "N1"] }
pub const hall = Sweep { name: "hall", rooms: ["corridor"], tags: ["saw", "N2"] }

// The scope and the pump are missing, the kettle is found, and the rest are unchecked.
pub fn seven_assets() -> Reconciliation {
  register = [
    Asset { tag: "scope", room: "lab", custodian: "ann" },
    Asset { tag: "drill", room: "shop" },
    Asset { tag: "kettle", room: "lab" },
    Asset { tag: "lathe", room: "shop" },
    Asset { tag: "fan", room: "store" },
    Asset { tag: "pump", room: "lab" },
    Asset { tag: "saw", room: "shop" },
  ]

  reconcile(register, [morning, hall])
}

// The lab has an asset for each tag. They're all missing, apart from those that its sweep `reads`.
pub fn swept_lab(tags: List<Text>, reads: List<Text> = []) -> Reconciliation {
  register = tags.map(tag => Asset { tag, room: "lab" })
  reconcile(register, [Sweep { name: "lab", rooms: ["lab"], tags: reads }])
}

pub fn three_missing() -> Reconciliation {
  swept_lab(["scope", "kettle", "drill", "lathe"], reads: ["kettle"])
}

fn describe(change: Change) -> Text {
  "{change.asset.tag}: {change.old_status.name} to {change.new_status.name}"
}

pub fn add(edit reconciliation: Reconciliation, sweeps: [Sweep]) -> List<Text> {
  reconciliation.add_sweeps(sweeps).map(describe)
}

// Adds a sweep that covers one room. It's named for the room, unless it's given a name.
pub fn walk(
  edit reconciliation: Reconciliation,
  room: Text,
  tags: List<Text>,
  name: Text? = none,
) -> List<Text> {
  add(edit reconciliation, [Sweep { name: name else room, rooms: [room], tags }])
}

pub fn retag(edit reconciliation: Reconciliation, tag: Str, new_tag: Str) -> Text? {
  reconciliation.retag(tag, new_tag).map(describe)
}

pub fn tags_with(reconciliation: Reconciliation, status: Status) -> List<Text> {
  reconciliation.assets(status).map(asset => asset.tag)
}

pub fn rooms(reconciliation: Reconciliation) -> List<Text> {
  reconciliation.rooms_to_walk().map(each => {
    "{each.room}: {each.assets.map(asset => asset.tag).join(" ")}"
  })
}

pub fn readers(reconciliation: Reconciliation, tag: Str) -> List<Text> {
  reconciliation.sweeps_that_read(tag).map(sweep => sweep.name)
}
