// A ticket desk behind a port, for tests in which an action's calls are refused, delayed or lost.

import assetsweep { Asset, Reconciliation, Status, Sweep, reconcile }
import tasks

pub port Desk {
  open_ticket(tag: Str) within 5s -> opened | refused
  close_ticket(tag: Str) within 5s -> closed
  notify(custodian: Str, tag: Str) within 5s -> sent
}

pub shared type FakeDesk { pub done: List<Text> = [] }

pub FakeDesk is Desk {
  fn open_ticket(edit self, tag: Str) -> Desk.open_ticket {
    @done.push("ticket {tag}")
    :opened
  }

  fn close_ticket(edit self, tag: Str) -> Desk.close_ticket {
    @done.push("close {tag}")
    :closed
  }

  fn notify(edit self, custodian: Str, tag: Str) -> Desk.notify {
    @done.push("tell {custodian} {tag}")
    :sent
  }
}

pub data NoTicket {}
pub data NotClosed {}
pub data NoCustodian {}
pub data NotSent {}

pub fn open_ticket(asset: Asset) {
  if Desk.open_ticket(asset.tag) is not :opened { fail NoTicket {} }
}

pub fn open_ticket_slowly(asset: Asset) {
  open_ticket(asset)
  if tasks.sleep(1m) is not :woke { fail NoTicket {} }
}

pub fn close_ticket(asset: Asset, _status: Status) {
  if Desk.close_ticket(asset.tag) is not :closed { fail NotClosed {} }
}

pub fn notify(asset: Asset) {
  custodian = asset.custodian else fail NoCustodian {}
  if Desk.notify(custodian, asset.tag) is not :sent { fail NotSent {} }
}

pub fn fire_at_desk(edit reconciliation: Reconciliation) {
  reconciliation.fire(actions => {
    actions.add("ticket", open_ticket)
    actions.add("notice", notify)
  })
}

// The scope and the drill are missing, and two sweeps covered each. The other assets have one of
// each other status.
pub fn two_missing(drill_custodian: Text? = "bo") -> Reconciliation {
  register = [
    Asset { tag: "scope", room: "lab", custodian: "ann" },
    Asset { tag: "scale", room: "lab", custodian: "ann" },
    Asset { tag: "lathe", room: "shop", custodian: "bo" },
    Asset { tag: "drill", room: "shop", custodian: drill_custodian },
    Asset { tag: "crate", room: "store", custodian: "cy" },
  ]

  sweeps = [
    Sweep { name: "lab", rooms: ["lab"], tags: ["scale", "lathe"] },
    Sweep { name: "shop", rooms: ["shop"], tags: ["kettle"] },
    Sweep { name: "floor", rooms: ["lab", "shop", "lab"], tags: [] },
  ]

  reconcile(register, sweeps)
}

// What the desk has done, once `fire_at_desk` has served those two.
pub const all_actions: List<Text> = [
  "ticket scope", "tell ann scope", "ticket drill", "tell bo drill",
]
