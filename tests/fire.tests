// What `fire` tries, and how it reports failures and repeated names, in worked examples.

import assetsweep { ActionFailure, DuplicateAction, Unfinished }
import sim
import tasks
import ./helpers/audits { swept_lab, three_missing }
import ./helpers/desk {
  Desk, FakeDesk, all_actions, fire_at_desk, open_ticket, open_ticket_slowly, two_missing,
}
import ./helpers/journal { Attempts, Journal, both, fire, numbered_names, outcome_of }

with Attempts = Journal {}, Desk = FakeDesk {}

test "each action fires once for each missing asset, and for no other" {
  var reconciliation = two_missing()
  expect Desk.done.is_empty()
  fire_at_desk(edit reconciliation)
  expect Desk.done == all_actions
}

test "firing again does nothing" {
  var reconciliation = two_missing()
  fire_at_desk(edit reconciliation)
  fire_at_desk(edit reconciliation)
  expect Desk.done == all_actions
}

test "each call tries just its own actions, and only once" {
  var reconciliation = three_missing()
  expect fire(edit reconciliation, []).is_empty()

  expect fire(edit reconciliation, ["ticket"]) == ["ticket scope", "ticket drill", "ticket lathe"]

  expect fire(edit reconciliation, ["notice"]) == ["notice scope", "notice drill", "notice lathe"]

  expect fire(edit reconciliation, both).is_empty()
}

test "a call that adds no actions uses up nothing" {
  var reconciliation = swept_lab(["scope", "drill"])
  expect fire(edit reconciliation, []).is_empty()
  expect fire(edit reconciliation) == ["ticket scope", "ticket drill"]
}

test "every action runs, however many there are" {
  names = numbered_names(each(1, 2, 3, 300))
  var reconciliation = swept_lab(["scope", "drill"])
  expect fire(edit reconciliation, names)
    == names.map(name => "{name} scope") + names.map(name => "{name} drill")
}

test "an action can be a closure that captures" {
  var reconciliation = two_missing()
  manager = "dee"
  reconciliation.fire(actions => actions.add("copy", asset => _ = Desk.notify(manager, asset.tag)))
  expect Desk.done == ["tell dee scope", "tell dee drill"]
}

test "a new reconciliation fires again" {
  var first = two_missing(), second = two_missing()
  fire_at_desk(edit first)
  fire_at_desk(edit second)
  expect Desk.done == all_actions + all_actions
}

test "two reconciliations that fire at the same time each keep their own record" {
  var audits = List.filled_by(2, _ => two_missing())
  tasks.each(edit audits, (_, edit reconciliation) => {
    reconciliation.fire(actions => actions.add("ticket", open_ticket_slowly))
    reconciliation.fire(actions => actions.add("ticket", open_ticket))
  })

  expect Desk.done == ["ticket scope", "ticket scope", "ticket drill", "ticket drill"]
}

test "a failed action is reported, holds up no other, and isn't tried again" {
  Desk.open_ticket.answer_next(each(:refused, :timed_out))
  var reconciliation = two_missing(drill_custodian: none)
  expect fire_at_desk(edit reconciliation) fails Unfinished {
    failures: [
      ActionFailure { tag: "scope", action: "ticket", reason: "NoTicket" },
      ActionFailure { tag: "drill", action: "notice", reason: "NoCustodian" },
    ],
    waiting: 0,
  }

  fire_at_desk(edit reconciliation)
  expect Desk.open_ticket.calls.map(call => "{call.args.tag}") == ["scope", "drill"]
  expect Desk.done == ["tell ann scope", "ticket drill"]
}

test "a failure belongs to its own call, and names are compared exactly" {
  var reconciliation = three_missing()
  expect fire(edit reconciliation, ["ticket"], breaks: ["ticket drill"]) fails Unfinished {
    failures: [ActionFailure { tag: "drill", action: "ticket", .. }],
    waiting: 0,
  }

  expect Attempts.drain() == ["ticket scope", "ticket drill", "ticket lathe"]

  expect fire(edit reconciliation, ["ticket", "Ticket"])
    == ["Ticket scope", "Ticket drill", "Ticket lathe"]
}

test "every failure is reported, however many there are" {
  tags = List.filled_by(300, i => "tag {i}")
  names = numbered_names(5)
  var reconciliation = swept_lab(tags)
  failures = tags.flat_map(tag => {
    names.map(action => ActionFailure { tag, action, reason: "breaks" })
  })

  outcome = outcome_of(() => _ = fire(edit reconciliation, names, breaks: names))
  expect outcome == :unfinished(Unfinished { failures, waiting: 0 })
}

test "the failure's text says what's left undone" {
  failure = ActionFailure { tag: "scope", action: "ticket", reason: "the desk is down" }
  unfinished = Unfinished { failures: [failure], waiting: 2 }
  expect "{unfinished}"
    == "ticket failed for scope: the desk is down; canceled with 2 assets waiting"
}

test "the failure's text leaves out no failure, and no waiting asset" {
  failures = List.filled_by(30, i => ActionFailure { tag: "t{i}", action: "a{i}", reason: "r{i}" })
  expect "{Unfinished { failures, waiting: 0 }}"
    == List.filled_by(30, i => "a{i} failed for t{i}: r{i}").join("; ")
  expect "{Unfinished { failures: [], waiting: 1 }}" == "canceled with 1 asset waiting"
}

test "when calls and replies are lost, nothing is done twice or dropped unreported" {
  var reconciliation = two_missing(), failures = List<ActionFailure>()
  simulate(() => {
    for _ in 0..2 {
      fire_at_desk(edit reconciliation) catch Unfinished(unfinished) {
        failures.extend(unfinished.failures)
      }
    }
  })

  // A request that timed out may reach the desk after later ones.
  expect Desk.done.sorted() == all_actions.filter(action => Desk.done.has(action)).sorted()
  steps = [("scope", "ticket"), ("scope", "notice"), ("drill", "ticket"), ("drill", "notice")]
  for i, (tag, action) in steps {
    expect Desk.done.has(all_actions[i])
      or failures.any(failure => failure.tag == tag and failure.action == action)
  }
}

test "an action's panic isn't caught" {
  sim.allow_panics(1)
  expect tasks.isolated(() => {
    var reconciliation = swept_lab(["scope"])
    reconciliation.fire(actions => {
      actions.add("ticket", _ => panic("a bug"))
      actions.add("notice", asset => Attempts.note(asset.tag))
    })
  }) fails tasks.StopReport { .. }

  expect Attempts.all().is_empty()
}

test "two actions with the same name are refused" {
  var reconciliation = swept_lab(["scope"])
  expect reconciliation.fire(actions => {
    actions.add("notice", asset => Attempts.note("tell ann {asset.tag}"))
    actions.add("notice", asset => Attempts.note("tell bo {asset.tag}"))
  }) fails DuplicateAction { name: "notice" }

  expect Attempts.all().is_empty()
  expect "{DuplicateAction { name: "notice" }}" == "more than one action has the name notice"
}

test "a call that repeats a name is refused, and uses up nothing" {
  var reconciliation = three_missing()
  expect fire(edit reconciliation, ["ticket", "notice", "notice", "ticket"]) fails DuplicateAction {
    name: "notice",
  }

  expect Attempts.drain().is_empty()

  expect fire(edit reconciliation, ["ticket", "notice"]) == [
    "ticket scope", "notice scope", "ticket drill", "notice drill", "ticket lathe", "notice lathe",
  ]
}

test "a repeated name is refused even if no asset is missing" {
  tags: List<Text> = ["scope", "kettle", "drill", "lathe"]
  var reconciliation = swept_lab(tags, reads: tags)
  expect fire(edit reconciliation, ["ticket", "notice", "notice", "ticket"]) fails DuplicateAction {
    name: "notice",
  }
}

test "a repeated name is refused even past a deadline" {
  var reconciliation = three_missing()
  tasks.limit_waits(0s, () => {
    expect fire(edit reconciliation, ["", "ticket", ""]) fails DuplicateAction { name: "" }
  })
}
