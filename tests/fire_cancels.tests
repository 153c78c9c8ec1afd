// How `fire` stops for a cancel or a deadline, and what it leaves for the next call.

import assetsweep { ActionFailure, Asset, Unfinished }
import tasks
import ./helpers/audits { swept_lab, three_missing }
import ./helpers/desk { Desk, FakeDesk, all_actions, fire_at_desk, open_ticket_slowly, two_missing }
import ./helpers/journal {
  Attempts, Behavior, Cause, Journal, Problem, attempt, both, cut_off, fire, numbered_names,
}

with Attempts = Journal {}, Desk = FakeDesk {}

test "a deadline leaves the remaining actions for the next call" {
  var reconciliation = two_missing()
  tasks.limit_waits(30s, () => {
    expect reconciliation.fire(
      actions => actions.add("ticket", open_ticket_slowly)
    ) fails Unfinished { failures: [ActionFailure { tag: "scope", .. }], waiting: 1 }
  })

  fire_at_desk(edit reconciliation)
  expect Desk.done == all_actions
}

test "a deadline during a ticket keeps its notice for the next call" {
  var reconciliation = three_missing()
  expect fire(edit reconciliation, both, stalls: ["ticket scope"]) fails Unfinished {
    failures: [ActionFailure { tag: "scope", action: "ticket", .. }],
    waiting: 3,
  }

  expect Attempts.drain() == ["ticket scope"]

  expect fire(edit reconciliation, both)
    == ["notice scope", "ticket drill", "notice drill", "ticket lathe", "notice lathe"]
}

test "a deadline during the last ticket leaves its asset waiting" {
  var reconciliation = three_missing()
  expect fire(edit reconciliation, both, stalls: ["ticket lathe"]) fails Unfinished {
    failures: [ActionFailure { tag: "lathe", action: "ticket", .. }],
    waiting: 1,
  }

  expect Attempts.drain().size == 5

  expect fire(edit reconciliation, both) == ["notice lathe"]
}

test "a deadline during the last action leaves nothing waiting" {
  var reconciliation = three_missing()
  expect fire(edit reconciliation, both, stalls: ["notice lathe"]) fails Unfinished {
    failures: [ActionFailure { tag: "lathe", action: "notice", .. }],
    waiting: 0,
  }

  expect Attempts.drain().size == 6

  expect fire(edit reconciliation, both).is_empty()
}

test "each action goes on from where it stopped, in the new call's order" {
  var reconciliation = three_missing()
  expect fire(edit reconciliation, ["ticket"], stalls: ["ticket drill"]) fails Unfinished {
    failures: [ActionFailure { tag: "drill", action: "ticket", .. }],
    waiting: 1,
  }

  expect Attempts.drain() == ["ticket scope", "ticket drill"]

  expect fire(edit reconciliation, both, stalls: ["notice scope"]) fails Unfinished {
    failures: [ActionFailure { tag: "scope", action: "notice", .. }],
    waiting: 2,
  }

  expect Attempts.drain() == ["notice scope"]

  expect fire(edit reconciliation, ["notice", "ticket"])
    == ["notice drill", "notice lathe", "ticket lathe"]
}

test "a task that's already past its deadline uses up nothing" {
  var reconciliation = two_missing()
  tasks.limit_waits(1s, () => {
    _ = tasks.sleep(2s)
    expect fire_at_desk(edit reconciliation) fails Unfinished { failures: [], waiting: 2 }
  })

  fire_at_desk(edit reconciliation)
  expect Desk.done == all_actions
}

test "past a deadline, a call succeeds only if none of its actions is left" {
  var reconciliation = three_missing()
  expect fire(edit reconciliation, ["ticket"]).size == 3

  tasks.limit_waits(1s, () => {
    _ = tasks.sleep(2s)
    expect fire(edit reconciliation, ["ticket"]).is_empty()
    expect fire(edit reconciliation, ["ticket", "notice", "log"]) fails Unfinished {
      failures: [],
      waiting: 3,
    }
  })

  expect Attempts.drain().is_empty()
}

test "a deadline that's close but hasn't passed stops nothing" {
  var reconciliation = swept_lab(["scope", "drill"])
  tried = tasks.limit_waits(1ms, () => fire(edit reconciliation))
  expect tried == ["ticket scope", "ticket drill"]
}

test "a cancel in the middle of an asset's actions keeps the rest for the next call" {
  var reconciliation = swept_lab(["scope", "drill"])
  behaviors: List<Behavior> = [:breaks, :stalls, :works, :stalls, :breaks]
  outcome = cut_off(each(Cause.all), 1m, () => reconciliation.fire(actions => {
    for i, behavior in behaviors {
      actions.add("a{i}", asset => attempt("a{i} {asset.tag}", behavior))
    }
  }))

  failures = [
    ActionFailure { tag: "scope", action: "a0", reason: "breaks" },
    ActionFailure { tag: "scope", action: "a1", reason: "stalls" },
  ]

  expect outcome == :unfinished(Unfinished { failures, waiting: 2 })
  expect Attempts.drain() == ["a0 scope", "a1 scope"]

  names = numbered_names(5)
  expect fire(edit reconciliation, names)
    == names[2..].map(name => "{name} scope") + names.map(name => "{name} drill")
}

test "a cancel from another task is noticed even if no action waits" {
  tags = List.filled_by(500, i => "tag {i}")
  var reconciliation = swept_lab(tags)
  outcome = cut_off(:other_task, 0s, () => _ = fire(edit reconciliation))

  served = Attempts.drain()
  expect served.size < tags.size
  expect outcome == :unfinished(Unfinished { failures: [], waiting: tags.size - served.size })

  // The next call serves just the rest.
  expect served + fire(edit reconciliation) == tags.map(tag => "ticket {tag}")
}

test "a cancel from another task is noticed between one asset's actions, even if none waits" {
  names = numbered_names(500)
  var reconciliation = swept_lab(["scope"])
  outcome = cut_off(:other_task, 0s, () => _ = fire(edit reconciliation, names))

  served = Attempts.drain()
  expect served.size < names.size
  expect outcome == :unfinished(Unfinished { failures: [], waiting: 1 })
  expect served + fire(edit reconciliation, names) == names.map(name => "{name} scope")
}

// The tests below fire an audit in many calls, each of which runs into its deadline.

fn work(name: Str, asset: Asset, time: Duration) {
  Attempts.note("{name} {asset.tag}")
  if tasks.sleep(time) is not :woke { fail Problem { reason: "cut off" } }
}

// What the caller wraps an action in.
type Wrapper = bare | cleanup | uncanceled

fn wrapped_work(wrapper: Wrapper, name: Str, asset: Asset, time: Duration) {
  match wrapper {
    :bare => work(name, asset, time)
    :cleanup => as_cleanup(() => work(name, asset, time))
    :uncanceled => tasks.uncanceled(1m, () => work(name, asset, time))
  }
}

// Fires with 10 s for each call until no asset is waiting, and checks that each action started
// once. Returns the failures of each call.
fn fire_all(count: Size, wrapper: Wrapper, ticket_time: Duration) -> List<List<ActionFailure>> {
  var reconciliation = swept_lab(List.filled_by(count, i => "{i}"))
  var failures = List<List<ActionFailure>>(), waiting = count
  while waiting > 0 {
    waiting = 0
    tasks.limit_waits(10s, () => reconciliation.fire(actions => {
      actions.add("ticket", asset => wrapped_work(wrapper, "ticket", asset, ticket_time))
      actions.add("notice", asset => wrapped_work(wrapper, "notice", asset, 90ms))
    })) catch Unfinished(unfinished) {
      waiting = unfinished.waiting
      failures.push(unfinished.failures)
    }
  }

  expect Attempts.all()
    == List.filled_by(count, i => ["ticket {i}", "notice {i}"]).flat_map(pair => pair)
  failures
}

test "a deadline costs only the action that it cuts off" {
  failures = fire_all(663, :bare, 700ms)
  expect failures.size > 50
  expect failures.all(of_call => of_call is [ActionFailure { action: "ticket", .. }])
}

test "a wrapped action finishes past each deadline, and the call then stops" {
  failures = fire_all(663, each(Wrapper.cleanup, :uncanceled), 700ms)
  expect failures.size > 50
  expect failures.all(of_call => of_call.is_empty())
}

test "as_cleanup gives an action 5 s past the deadline" {
  ticket_time = each(14s, 16s)
  expect fire_all(1, :cleanup, ticket_time).map(of_call => of_call.size)
    == [if ticket_time < 15s { 0 } else { 1 }]
}

test "tasks.uncanceled gives an action all of its own time limit" {
  ticket_time = each(59s, 61s)
  expect fire_all(1, :uncanceled, ticket_time).map(of_call => of_call.size)
    == [if ticket_time < 1m { 0 } else { 1 }]
}
