// What one call of `fire` leaves for the next, in worked examples.

import assetsweep {
  ActionFailure, Asset, DuplicateAction, Reconciliation, Sweep, Unfinished, reconcile,
}
import tasks

shared type Journal { entries: List<Text> = [] }

fn Journal.note(edit self, entry: Str) { @entries.push(entry) }

// Returns what's been tried since it was last asked.
fn Journal.drain(edit self) -> List<Text> { replace(edit @entries, []) }

shared port Attempts = Journal { note, drain }

with Attempts = Journal {}

// Unless more tags are read, the scope, the drill and the lathe are missing.
fn audit(tags: List<Text> = ["kettle"]) -> Reconciliation {
  register = ["scope", "kettle", "drill", "lathe"].map(tag => Asset { tag, room: "lab" })
  reconcile(register, [Sweep { name: "lab", rooms: ["lab"], tags }])
}

data Problem {}

// Every attempt works but the one that `breaks`, and the one that `stalls` until a deadline cuts it
// off.
fn fire(
  edit reconciliation: Reconciliation,
  names: List<Text>,
  stalls: Text? = none,
  breaks: Text? = none,
) {
  tasks.limit_waits(
    if stalls is none { forever } else { 10s },
    () => reconciliation.fire(actions => {
      for name in names {
        actions.add(name, asset => {
          attempt = "{name} {asset.tag}"
          Attempts.note(attempt)
          if attempt == breaks { fail Problem {} }
          if attempt == stalls and tasks.sleep(1h) is not :woke { fail Problem {} }
        })
      }
    }),
  )
}

const both: List<Text> = ["ticket", "notice"]

test "each call tries just its own actions, and only once" {
  var reconciliation = audit()
  fire(edit reconciliation, [])
  expect Attempts.drain().is_empty()

  fire(edit reconciliation, ["ticket"])
  expect Attempts.drain() == ["ticket scope", "ticket drill", "ticket lathe"]

  fire(edit reconciliation, ["notice"])
  expect Attempts.drain() == ["notice scope", "notice drill", "notice lathe"]

  fire(edit reconciliation, both)
  expect Attempts.drain().is_empty()
}

test "a deadline during a ticket keeps its notice for the next call" {
  var reconciliation = audit()
  expect fire(edit reconciliation, both, stalls: "ticket scope") fails Unfinished {
    failures: [ActionFailure { tag: "scope", action: "ticket", .. }],
    waiting: 3,
  }

  expect Attempts.drain() == ["ticket scope"]

  fire(edit reconciliation, both)
  expect Attempts.drain()
    == ["notice scope", "ticket drill", "notice drill", "ticket lathe", "notice lathe"]
}

test "a deadline during the last ticket leaves its asset waiting" {
  var reconciliation = audit()
  expect fire(edit reconciliation, both, stalls: "ticket lathe") fails Unfinished {
    failures: [ActionFailure { tag: "lathe", action: "ticket", .. }],
    waiting: 1,
  }

  expect Attempts.drain().size == 5

  fire(edit reconciliation, both)
  expect Attempts.drain() == ["notice lathe"]
}

test "a deadline during the last action leaves nothing waiting" {
  var reconciliation = audit()
  expect fire(edit reconciliation, both, stalls: "notice lathe") fails Unfinished {
    failures: [ActionFailure { tag: "lathe", action: "notice", .. }],
    waiting: 0,
  }

  expect Attempts.drain().size == 6

  fire(edit reconciliation, both)
  expect Attempts.drain().is_empty()
}

test "each action goes on from where it stopped, in the new call's order" {
  var reconciliation = audit()
  expect fire(edit reconciliation, ["ticket"], stalls: "ticket drill") fails Unfinished {
    failures: [ActionFailure { tag: "drill", action: "ticket", .. }],
    waiting: 1,
  }

  expect Attempts.drain() == ["ticket scope", "ticket drill"]

  expect fire(edit reconciliation, both, stalls: "notice scope") fails Unfinished {
    failures: [ActionFailure { tag: "scope", action: "notice", .. }],
    waiting: 2,
  }

  expect Attempts.drain() == ["notice scope"]

  fire(edit reconciliation, ["notice", "ticket"])
  expect Attempts.drain() == ["notice drill", "notice lathe", "ticket lathe"]
}

test "a failure belongs to its own call, and names are compared exactly" {
  var reconciliation = audit()
  expect fire(edit reconciliation, ["ticket"], breaks: "ticket drill") fails Unfinished {
    failures: [ActionFailure { tag: "drill", action: "ticket", .. }],
    waiting: 0,
  }

  expect Attempts.drain() == ["ticket scope", "ticket drill", "ticket lathe"]

  fire(edit reconciliation, ["ticket", "Ticket"])
  expect Attempts.drain() == ["Ticket scope", "Ticket drill", "Ticket lathe"]
}

test "past a deadline, a call succeeds only if none of its actions is left" {
  var reconciliation = audit()
  fire(edit reconciliation, ["ticket"])
  expect Attempts.drain().size == 3

  tasks.limit_waits(1s, () => {
    _ = tasks.sleep(2s)
    fire(edit reconciliation, ["ticket"])
    expect fire(edit reconciliation, ["ticket", "notice", "log"]) fails Unfinished {
      failures: [],
      waiting: 3,
    }
  })

  expect Attempts.drain().is_empty()
}

test "a call that repeats a name is refused, and uses up nothing" {
  var reconciliation = audit()
  expect fire(edit reconciliation, ["ticket", "notice", "notice", "ticket"]) fails DuplicateAction {
    name: "notice",
  }

  expect Attempts.drain().is_empty()

  fire(edit reconciliation, ["ticket", "notice"])
  expect Attempts.drain() == [
    "ticket scope", "notice scope", "ticket drill", "notice drill", "ticket lathe", "notice lathe",
  ]
}

test "a repeated name is refused even if no asset is missing" {
  var reconciliation = audit(["scope", "kettle", "drill", "lathe"])
  expect fire(edit reconciliation, ["ticket", "notice", "notice", "ticket"]) fails DuplicateAction {
    name: "notice",
  }
}

test "a repeated name is refused even past a deadline" {
  var reconciliation = audit()
  tasks.limit_waits(0s, () => {
    expect fire(edit reconciliation, ["", "ticket", ""]) fails DuplicateAction { name: "" }
  })
}
