// A large audit that's fired in many calls, each of which runs into its deadline.

import assetsweep { ActionFailure, Asset, Sweep, Unfinished, reconcile }
import tasks
import ./helpers/journal { Attempts, Journal, Problem }

with Attempts = Journal {}

fn work(name: Str, asset: Asset, time: Duration) {
  Attempts.note("{name} {asset.tag}")
  if tasks.sleep(time) is not :woke { fail Problem { reason: "cut off" } }
}

// What the caller wraps an action in.
type Wrapper = bare | cleanup | uncanceled

fn wrapped_work(wrapper: Wrapper, name: Str, asset: Asset, time: Duration) {
  match wrapper {
    :bare => work(name, asset, time)
    :cleanup => as_cleanup(() => work(name, asset, time))
    :uncanceled => tasks.uncanceled(1m, () => work(name, asset, time))
  }
}

// Fires with 10 s for each call until no asset is waiting, and checks that each action started
// once. Returns the failures of each call.
fn fire_all(count: Size, wrapper: Wrapper, ticket_time: Duration) -> List<List<ActionFailure>> {
  register = List.filled_by(count, i => Asset { tag: "{i}", room: "lab" })
  var reconciliation = reconcile(register, [Sweep { name: "lab", rooms: ["lab"], tags: [] }])
  var failures = List<List<ActionFailure>>(), waiting = count
  while waiting > 0 {
    waiting = 0
    tasks.limit_waits(10s, () => reconciliation.fire(actions => {
      actions.add("ticket", asset => wrapped_work(wrapper, "ticket", asset, ticket_time))
      actions.add("notice", asset => wrapped_work(wrapper, "notice", asset, 90ms))
    })) catch Unfinished(unfinished) {
      waiting = unfinished.waiting
      failures.push(unfinished.failures)
    }
  }

  expect Attempts.all()
    == List.filled_by(count, i => ["ticket {i}", "notice {i}"]).flat_map(pair => pair)
  failures
}

test "a deadline costs only the action that it cuts off" {
  failures = fire_all(663, :bare, 700ms)
  expect failures.size > 50
  expect failures.all(of_call => of_call is [ActionFailure { action: "ticket", .. }])
}

test "a wrapped action finishes past each deadline, and the call then stops" {
  failures = fire_all(663, each(Wrapper.cleanup, :uncanceled), 700ms)
  expect failures.size > 50
  expect failures.all(of_call => of_call.is_empty())
}

test "as_cleanup gives an action 5 s past the deadline" {
  ticket_time = each(14s, 16s)
  expect fire_all(1, :cleanup, ticket_time).map(of_call => of_call.size)
    == [if ticket_time < 15s { 0 } else { 1 }]
}

test "tasks.uncanceled gives an action all of its own time limit" {
  ticket_time = each(59s, 61s)
  expect fire_all(1, :uncanceled, ticket_time).map(of_call => of_call.size)
    == [if ticket_time < 1m { 0 } else { 1 }]
}
