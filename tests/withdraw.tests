// What `withdraw` tries, in worked examples. rounds.tests compares it with a model.

import assetsweep { ActionFailure, DuplicateAction, Reconciliation, Sweep, Unfinished }
import sim
import tasks
import ./helpers/audits { seven_assets, swept_lab, walk }
import ./helpers/desk { Desk, FakeDesk, all_actions, close_ticket, fire_at_desk, two_missing }
import ./helpers/journal { Attempts, Journal, both, cut_off, fire, withdraw }

with Attempts = Journal {}, Desk = FakeDesk {}

test "a withdrawal that fails or is cut off isn't retried, and holds up no other" {
  var reconciliation = seven_assets()
  expect fire(edit reconciliation, both).size == 4
  _ = walk(edit reconciliation, "lab", ["pump", "scope"])

  expect withdraw(edit reconciliation, both, stalls: ["undo ticket scope found"]) fails Unfinished {
    failures: [ActionFailure { tag: "scope", action: "ticket", reason: "stalls" }],
    waiting: 2,
  }

  expect Attempts.drain() == ["undo ticket scope found"]

  expect withdraw(edit reconciliation, both, breaks: ["undo notice scope found"]) fails Unfinished {
    failures: [ActionFailure { tag: "scope", action: "notice", reason: "breaks" }],
    waiting: 0,
  }

  expect Attempts.drain()
    == ["undo notice scope found", "undo ticket pump found", "undo notice pump found"]

  expect withdraw(edit reconciliation, both).is_empty()
}

test "a withdrawal isn't used up while its asset is missing, by a refusal, or past a deadline" {
  var reconciliation = seven_assets()
  expect fire(edit reconciliation, ["ticket"]).size == 2

  expect withdraw(edit reconciliation, ["ticket"]).is_empty()
  _ = walk(edit reconciliation, "lab", ["pump", "scope"])
  expect withdraw(edit reconciliation, ["ticket", "ticket"]) fails DuplicateAction {
    name: "ticket",
  }

  tasks.limit_waits(1s, () => {
    _ = tasks.sleep(2s)
    expect withdraw(edit reconciliation, ["Ticket"]).is_empty()
    expect withdraw(edit reconciliation, ["ticket"]) fails Unfinished { failures: [], waiting: 2 }
  })

  expect Attempts.drain().is_empty()

  expect withdraw(edit reconciliation, ["ticket"])
    == ["undo ticket scope found", "undo ticket pump found"]
}

// Every asset has had a ticket, and has then been found.
fn all_turned_up(tags: List<Text>) -> Reconciliation {
  var reconciliation = swept_lab(tags)
  _ = fire(edit reconciliation)
  _ = walk(edit reconciliation, "lab", tags)
  reconciliation
}

test "a cancel from another task is noticed even if no withdrawal waits" {
  tags = List.filled_by(500, i => "tag {i}")
  var reconciliation = all_turned_up(tags)
  outcome = cut_off(:other_task, 0s, () => _ = withdraw(edit reconciliation))

  served = Attempts.drain()
  expect served.size < tags.size
  expect outcome == :unfinished(Unfinished { failures: [], waiting: tags.size - served.size })
  expect served + withdraw(edit reconciliation) == tags.map(tag => "undo ticket {tag} found")
}

test "a withdrawal's panic isn't caught" {
  sim.allow_panics(1)
  expect tasks.isolated(() => {
    var reconciliation = all_turned_up(["scope"])
    reconciliation.withdraw(withdrawals => withdrawals.add("ticket", (_, _) => panic("a bug")))
  }) fails tasks.StopReport { .. }
}

test "when calls and replies are lost, no ticket is closed twice or left open unreported" {
  var reconciliation = two_missing(), failures = List<ActionFailure>()
  fire_at_desk(edit reconciliation)
  _ = reconciliation.add_sweeps([Sweep { name: "again", rooms: ["lab"], tags: ["scope", "drill"] }])
  simulate(() => {
    for _ in 0..2 {
      reconciliation.withdraw(
        withdrawals => withdrawals.add("ticket", close_ticket)
      ) catch Unfinished(unfinished) {
        failures.extend(unfinished.failures)
      }
    }
  })

  closed = Desk.done[all_actions.size..]
  due: List<Text> = ["close drill", "close scope"]
  expect closed.sorted() == due.filter(entry => closed.has(entry))
  for tag in ["scope", "drill"] {
    expect closed.has("close {tag}") or failures.any(failure => failure.tag == tag)
  }
}
