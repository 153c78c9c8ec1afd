// Audits a small building, and acts on what's missing.

import assetsweep { Asset, Sweep, Unfinished }

data NoCustodian {}

NoCustodian is Shown {
  fn text(self) -> Text { "it has no custodian" }
}

// A real action would call a ticket desk or a mail server.
fn open_ticket(asset: Asset, audit: Str) {
  Console.print("ticket for {audit}: {asset.tag} is missing from the {asset.room}")
}

fn notify_custodian(asset: Asset) {
  custodian = asset.custodian else fail NoCustodian {}
  Console.print("mail to {custodian}: have you seen {asset.tag}?")
}

fn main() {
  register = [
    Asset { tag: "scope-1", room: "lab", custodian: "ann" },
    Asset { tag: "scale-2", room: "lab", custodian: "ann" },
    Asset { tag: "drill-3", room: "shop", custodian: "bo" },
    Asset { tag: "lathe-4", room: "shop" },
    Asset { tag: "crate-5", room: "store", custodian: "cy" },
  ]

  // The corridor's reader catches the scope through the lab's door. Nobody gets to the store.
  sweeps = [
    Sweep { name: "morning", rooms: ["lab"], tags: ["scope-1", "drill-3"] },
    Sweep { name: "noon", rooms: ["corridor"], tags: ["scope-1", "kettle-9"] },
    Sweep { name: "evening", rooms: ["lab", "shop"], tags: [] },
  ]

  var reconciliation = assetsweep.reconcile(register, sweeps)
  for finding in reconciliation.findings {
    Console.print("{finding.asset.tag}: {finding.status.name}")
  }

  for asset in reconciliation.assets(:misplaced) {
    for sweep in reconciliation.sweeps_that_read(asset.tag) {
      Console.print("look for {asset.tag} in: {sweep.rooms.join(", ")}")
    }
  }

  Console.print("not in the register: {reconciliation.unknown_tags().join(", ")}")

  reconciliation.fire(actions => {
    actions.add("ticket", asset => open_ticket(asset, "the spring audit"))
    actions.add("notice", notify_custodian)
  }) catch Unfinished(unfinished) {
    Console.print("to follow up by hand: {unfinished}")
  }
}
