// What one call of `fire` leaves for the next, in worked examples.

import assetsweep { ActionFailure, DuplicateAction, Reconciliation, Unfinished }
import tasks
import ./helpers/audits { swept_lab }
import ./helpers/journal { Attempts, Journal, both, fire }

with Attempts = Journal {}

fn three_missing() -> Reconciliation {
  swept_lab(["scope", "kettle", "drill", "lathe"], reads: ["kettle"])
}

test "each call tries just its own actions, and only once" {
  var reconciliation = three_missing()
  expect fire(edit reconciliation, []).is_empty()

  expect fire(edit reconciliation, ["ticket"]) == ["ticket scope", "ticket drill", "ticket lathe"]

  expect fire(edit reconciliation, ["notice"]) == ["notice scope", "notice drill", "notice lathe"]

  expect fire(edit reconciliation, both).is_empty()
}

test "a deadline during a ticket keeps its notice for the next call" {
  var reconciliation = three_missing()
  expect fire(edit reconciliation, both, stalls: ["ticket scope"]) fails Unfinished {
    failures: [ActionFailure { tag: "scope", action: "ticket", .. }],
    waiting: 3,
  }

  expect Attempts.drain() == ["ticket scope"]

  expect fire(edit reconciliation, both)
    == ["notice scope", "ticket drill", "notice drill", "ticket lathe", "notice lathe"]
}

test "a deadline during the last ticket leaves its asset waiting" {
  var reconciliation = three_missing()
  expect fire(edit reconciliation, both, stalls: ["ticket lathe"]) fails Unfinished {
    failures: [ActionFailure { tag: "lathe", action: "ticket", .. }],
    waiting: 1,
  }

  expect Attempts.drain().size == 5

  expect fire(edit reconciliation, both) == ["notice lathe"]
}

test "a deadline during the last action leaves nothing waiting" {
  var reconciliation = three_missing()
  expect fire(edit reconciliation, both, stalls: ["notice lathe"]) fails Unfinished {
    failures: [ActionFailure { tag: "lathe", action: "notice", .. }],
    waiting: 0,
  }

  expect Attempts.drain().size == 6

  expect fire(edit reconciliation, both).is_empty()
}

test "each action goes on from where it stopped, in the new call's order" {
  var reconciliation = three_missing()
  expect fire(edit reconciliation, ["ticket"], stalls: ["ticket drill"]) fails Unfinished {
    failures: [ActionFailure { tag: "drill", action: "ticket", .. }],
    waiting: 1,
  }

  expect Attempts.drain() == ["ticket scope", "ticket drill"]

  expect fire(edit reconciliation, both, stalls: ["notice scope"]) fails Unfinished {
    failures: [ActionFailure { tag: "scope", action: "notice", .. }],
    waiting: 2,
  }

  expect Attempts.drain() == ["notice scope"]

  expect fire(edit reconciliation, ["notice", "ticket"])
    == ["notice drill", "notice lathe", "ticket lathe"]
}

test "a failure belongs to its own call, and names are compared exactly" {
  var reconciliation = three_missing()
  expect fire(edit reconciliation, ["ticket"], breaks: ["ticket drill"]) fails Unfinished {
    failures: [ActionFailure { tag: "drill", action: "ticket", .. }],
    waiting: 0,
  }

  expect Attempts.drain() == ["ticket scope", "ticket drill", "ticket lathe"]

  expect fire(edit reconciliation, ["ticket", "Ticket"])
    == ["Ticket scope", "Ticket drill", "Ticket lathe"]
}

test "past a deadline, a call succeeds only if none of its actions is left" {
  var reconciliation = three_missing()
  expect fire(edit reconciliation, ["ticket"]).size == 3

  tasks.limit_waits(1s, () => {
    _ = tasks.sleep(2s)
    expect fire(edit reconciliation, ["ticket"]).is_empty()
    expect fire(edit reconciliation, ["ticket", "notice", "log"]) fails Unfinished {
      failures: [],
      waiting: 3,
    }
  })

  expect Attempts.drain().is_empty()
}

test "a call that repeats a name is refused, and uses up nothing" {
  var reconciliation = three_missing()
  expect fire(edit reconciliation, ["ticket", "notice", "notice", "ticket"]) fails DuplicateAction {
    name: "notice",
  }

  expect Attempts.drain().is_empty()

  expect fire(edit reconciliation, ["ticket", "notice"]) == [
    "ticket scope", "notice scope", "ticket drill", "notice drill", "ticket lathe", "notice lathe",
  ]
}

test "a repeated name is refused even if no asset is missing" {
  tags: List<Text> = ["scope", "kettle", "drill", "lathe"]
  var reconciliation = swept_lab(tags, reads: tags)
  expect fire(edit reconciliation, ["ticket", "notice", "notice", "ticket"]) fails DuplicateAction {
    name: "notice",
  }
}

test "a repeated name is refused even past a deadline" {
  var reconciliation = three_missing()
  tasks.limit_waits(0s, () => {
    expect fire(edit reconciliation, ["", "ticket", ""]) fails DuplicateAction { name: "" }
  })
}
