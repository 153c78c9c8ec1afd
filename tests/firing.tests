import assetsweep { ActionFailure, Asset, Reconciliation, Status, Sweep, Unfinished, reconcile }
import tasks

port Desk {
  open_ticket(tag: Str) within 5s -> opened | refused
  close_ticket(tag: Str) within 5s -> closed
  notify(custodian: Str, tag: Str) within 5s -> sent
}

shared type FakeDesk { done: List<Text> = [] }

FakeDesk is Desk {
  fn open_ticket(edit self, tag: Str) -> Desk.open_ticket {
    @done.push("ticket {tag}")
    :opened
  }

  fn close_ticket(edit self, tag: Str) -> Desk.close_ticket {
    @done.push("close {tag}")
    :closed
  }

  fn notify(edit self, custodian: Str, tag: Str) -> Desk.notify {
    @done.push("tell {custodian} {tag}")
    :sent
  }
}

with Desk = FakeDesk {}

data NoTicket {}
data NotClosed {}
data NoCustodian {}
data NotSent {}

fn open_ticket(asset: Asset) {
  if Desk.open_ticket(asset.tag) is not :opened { fail NoTicket {} }
}

fn notify(asset: Asset) {
  custodian = asset.custodian else fail NoCustodian {}
  if Desk.notify(custodian, asset.tag) is not :sent { fail NotSent {} }
}

fn fire(edit reconciliation: Reconciliation) {
  reconciliation.fire(actions => {
    actions.add("ticket", open_ticket)
    actions.add("notice", notify)
  })
}

// The scope and the drill are missing, and two sweeps covered each. The other assets have one of
// each other status.
fn audit(drill_custodian: Text? = "bo") -> Reconciliation {
  register = [
    Asset { tag: "scope", room: "lab", custodian: "ann" },
    Asset { tag: "scale", room: "lab", custodian: "ann" },
    Asset { tag: "lathe", room: "shop", custodian: "bo" },
    Asset { tag: "drill", room: "shop", custodian: drill_custodian },
    Asset { tag: "crate", room: "store", custodian: "cy" },
  ]

  sweeps = [
    Sweep { name: "lab", rooms: ["lab"], tags: ["scale", "lathe"] },
    Sweep { name: "shop", rooms: ["shop"], tags: ["kettle"] },
    Sweep { name: "floor", rooms: ["lab", "shop", "lab"], tags: [] },
  ]

  reconcile(register, sweeps)
}

const all_actions: List<Text> = ["ticket scope", "tell ann scope", "ticket drill", "tell bo drill"]

test "each action fires once for each missing asset, and for no other" {
  var reconciliation = audit()
  expect Desk.done.is_empty()
  fire(edit reconciliation)
  expect Desk.done == all_actions
}

test "firing again does nothing" {
  var reconciliation = audit()
  fire(edit reconciliation)
  fire(edit reconciliation)
  expect Desk.done == all_actions
}

test "a new reconciliation fires again" {
  var first = audit(), second = audit()
  fire(edit first)
  fire(edit second)
  expect Desk.done == all_actions + all_actions
}

test "a failed action is reported, holds up no other, and isn't tried again" {
  Desk.open_ticket.answer_next(each(:refused, :timed_out))
  var reconciliation = audit(drill_custodian: none)
  expect fire(edit reconciliation) fails Unfinished {
    failures: [
      ActionFailure { tag: "scope", action: "ticket", reason: "NoTicket" },
      ActionFailure { tag: "drill", action: "notice", reason: "NoCustodian" },
    ],
    waiting: 0,
  }

  fire(edit reconciliation)
  expect Desk.open_ticket.calls.map(call => "{call.args.tag}") == ["scope", "drill"]
  expect Desk.done == ["tell ann scope", "ticket drill"]
}

test "an action can be a closure that captures" {
  var reconciliation = audit()
  manager = "dee"
  reconciliation.fire(actions => actions.add("copy", asset => _ = Desk.notify(manager, asset.tag)))
  expect Desk.done == ["tell dee scope", "tell dee drill"]
}

test "when calls and replies are lost, nothing is done twice or dropped unreported" {
  var reconciliation = audit(), failures = List<ActionFailure>()
  simulate(() => {
    for _ in 0..2 {
      fire(edit reconciliation) catch Unfinished(unfinished) {
        failures.extend(unfinished.failures)
      }
    }
  })

  // A request that timed out may reach the desk after later ones.
  expect Desk.done.sorted() == all_actions.filter(action => Desk.done.has(action)).sorted()
  steps = [("scope", "ticket"), ("scope", "notice"), ("drill", "ticket"), ("drill", "notice")]
  for i, (tag, action) in steps {
    expect Desk.done.has(all_actions[i])
      or failures.any(failure => failure.tag == tag and failure.action == action)
  }
}

fn close_ticket(asset: Asset, _status: Status) {
  if Desk.close_ticket(asset.tag) is not :closed { fail NotClosed {} }
}

test "when calls and replies are lost, no ticket is closed twice or left open unreported" {
  var reconciliation = audit(), failures = List<ActionFailure>()
  fire(edit reconciliation)
  _ = reconciliation.add_sweeps([Sweep { name: "again", rooms: ["lab"], tags: ["scope", "drill"] }])
  simulate(() => {
    for _ in 0..2 {
      reconciliation.withdraw(
        withdrawals => withdrawals.add("ticket", close_ticket)
      ) catch Unfinished(unfinished) {
        failures.extend(unfinished.failures)
      }
    }
  })

  closed = Desk.done[all_actions.size..]
  due: List<Text> = ["close drill", "close scope"]
  expect closed.sorted() == due.filter(entry => closed.has(entry))
  for tag in ["scope", "drill"] {
    expect closed.has("close {tag}") or failures.any(failure => failure.tag == tag)
  }
}

fn open_ticket_slowly(asset: Asset) {
  open_ticket(asset)
  if tasks.sleep(1m) is not :woke { fail NoTicket {} }
}

test "a deadline leaves the remaining actions for the next call" {
  var reconciliation = audit()
  tasks.limit_waits(30s, () => {
    expect reconciliation.fire(
      actions => actions.add("ticket", open_ticket_slowly)
    ) fails Unfinished { failures: [ActionFailure { tag: "scope", .. }], waiting: 1 }
  })

  fire(edit reconciliation)
  expect Desk.done == all_actions
}

test "a task that's already past its deadline uses up nothing" {
  var reconciliation = audit()
  tasks.limit_waits(1s, () => {
    _ = tasks.sleep(2s)
    expect fire(edit reconciliation) fails Unfinished { failures: [], waiting: 2 }
  })

  fire(edit reconciliation)
  expect Desk.done == all_actions
}

test "the failure's text says what's left undone" {
  failure = ActionFailure { tag: "scope", action: "ticket", reason: "the desk is down" }
  unfinished = Unfinished { failures: [failure], waiting: 2 }
  expect "{unfinished}"
    == "ticket failed for scope: the desk is down; canceled with 2 assets waiting"
}

test "the failure's text leaves out no failure, and no waiting asset" {
  failures = List.filled_by(30, i => ActionFailure { tag: "t{i}", action: "a{i}", reason: "r{i}" })
  expect "{Unfinished { failures, waiting: 0 }}"
    == List.filled_by(30, i => "a{i} failed for t{i}: r{i}").join("; ")
  expect "{Unfinished { failures: [], waiting: 1 }}" == "canceled with 1 asset waiting"
}

test "two reconciliations that fire at the same time each keep their own record" {
  var audits = List.filled_by(2, _ => audit())
  tasks.each(edit audits, (_, edit reconciliation) => {
    reconciliation.fire(actions => actions.add("ticket", open_ticket_slowly))
    reconciliation.fire(actions => actions.add("ticket", open_ticket))
  })

  expect Desk.done == ["ticket scope", "ticket scope", "ticket drill", "ticket drill"]
}
