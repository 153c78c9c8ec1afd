// What happens within an asset's turn, for any number of actions. These actions note each attempt
// without waiting, so one that's made after a cancel shows up too.

import assetsweep {
  ActionFailure, Asset, DuplicateAction, Reconciliation, Sweep, Unfinished, reconcile,
}
import tasks

shared type Journal { entries: List<Text> = [] }

fn Journal.note(edit self, entry: Str) { @entries.push(entry) }
fn Journal.all(self) -> List<Text> { @entries }

shared port Attempts = Journal { note, all }

with Attempts = Journal {}

// An action that stalls waits until its task is canceled, and then fails.
type Behavior = works | breaks | stalls

data Problem { reason: Text }

Problem is Shown {
  fn text(self) -> Text { @reason }
}

fn attempt(name: Str, asset: Asset, behavior: Behavior) {
  Attempts.note("{name} {asset.tag}")
  match behavior {
    :works => {}
    :breaks => fail Problem { reason: "breaks" }
    :stalls => if tasks.sleep(1h) is not :woke { fail Problem { reason: "stalls" } }
  }
}

fn all_missing(tags: [Text]) -> Reconciliation {
  register = tags.map(tag => Asset { tag, room: "lab" })
  reconcile(register, [Sweep { name: "lab", rooms: ["lab"], tags: [] }])
}

// Fires an action for each behavior. They're named a0, a1 and so on.
fn fire(edit reconciliation: Reconciliation, behaviors: List<Behavior>) {
  reconciliation.fire(actions => {
    for i, behavior in behaviors {
      name = "a{i}"
      actions.add(name, asset => attempt(name, asset, behavior))
    }
  })
}

// Fires, and returns the failure if there was one.
fn outcome_of(edit reconciliation: Reconciliation, behaviors: List<Behavior>) -> Unfinished? {
  fire(edit reconciliation, behaviors) catch Unfinished(unfinished) { return unfinished }
  none
}

test "every action runs, however many there are" {
  count = each(1, 2, 3, 300)
  var reconciliation = all_missing(["scope", "drill"])
  fire(edit reconciliation, List.filled(count, :works))
  expect Attempts.all()
    == List.filled_by(count, i => "a{i} scope") + List.filled_by(count, i => "a{i} drill")
}

test "every failure is reported, however many there are" {
  tags = List.filled_by(300, i => "tag {i}")
  var reconciliation = all_missing(tags)
  failures = tags.flat_map(tag => {
    List.filled_by(5, i => ActionFailure { tag, action: "a{i}", reason: "breaks" })
  })

  outcome = outcome_of(edit reconciliation, List.filled(5, :breaks))
  expect outcome == Unfinished { failures, waiting: 0 }
}

type Cause = deadline | other_task

test "a cancel in the middle of a turn doesn't drop the asset's other actions" {
  var reconciliation = all_missing(["scope", "drill"])
  behaviors: List<Behavior> = [:stalls, :works, :stalls, :breaks]
  outcome = match each(Cause.all) {
    :deadline => tasks.limit_waits(1m, () => outcome_of(edit reconciliation, behaviors))
    :other_task =>
      tasks.cancel_when(() => outcome_of(edit reconciliation, behaviors), () => _ = tasks.sleep(1m))
  }

  failures = [
    ActionFailure { tag: "scope", action: "a0", reason: "stalls" },
    ActionFailure { tag: "scope", action: "a2", reason: "stalls" },
    ActionFailure { tag: "scope", action: "a3", reason: "breaks" },
  ]

  expect outcome == Unfinished { failures, waiting: 1 }
  expect Attempts.all() == ["a0 scope", "a1 scope", "a2 scope", "a3 scope"]

  // The next call has nothing left to do for the scope.
  fire(edit reconciliation, [:works])
  expect Attempts.all()[4..] == ["a0 drill"]
}

test "a cancel from another task is noticed even if no action waits" {
  count = 500
  var reconciliation = all_missing(List.filled_by(count, i => "tag {i}"))
  outcome =
    tasks.cancel_when(() => outcome_of(edit reconciliation, [:works]), () => _ = tasks.sleep(0s))

  served = Attempts.all().size
  expect served < count
  expect outcome == Unfinished { failures: [], waiting: count - served }

  // The next call serves just the rest.
  fire(edit reconciliation, [:works])
  expect Attempts.all() == List.filled_by(count, i => "a0 tag {i}")
}

test "a deadline that's close but hasn't passed stops nothing" {
  var reconciliation = all_missing(["scope", "drill"])
  tasks.limit_waits(1ms, () => fire(edit reconciliation, [:works]))
  expect Attempts.all() == ["a0 scope", "a0 drill"]
}

test "two actions with the same name are refused" {
  var reconciliation = all_missing(["scope"])
  expect reconciliation.fire(actions => {
    actions.add("notice", asset => Attempts.note("tell ann {asset.tag}"))
    actions.add("notice", asset => Attempts.note("tell bo {asset.tag}"))
  }) fails DuplicateAction { name: "notice" }

  expect Attempts.all().is_empty()
  expect "{DuplicateAction { name: "notice" }}" == "more than one action has the name notice"
}

test "a call that adds no actions still uses up the turns" {
  var reconciliation = all_missing(["scope", "drill"])
  fire(edit reconciliation, [])
  fire(edit reconciliation, [:works])
  expect Attempts.all().is_empty()
}

type Behaviors = List<Behavior> where it.size <= 6
type AssetCount = Int where 0 <= it <= 4

// Each call has a deadline, which passes if one of its actions stalls.
test "any series of calls agrees with a plain queue" (count: AssetCount, calls: List<Behaviors>) {
  var queue = List.filled_by(count, i => "tag {i}"), attempts = List<Text>()
  var reconciliation = all_missing(queue)
  for behaviors in calls {
    var failures = List<ActionFailure>()
    while not queue.is_empty() {
      tag = queue.remove(0)
      for i, behavior in behaviors {
        attempts.push("a{i} {tag}")
        if behavior != :works {
          failures.push(ActionFailure { tag, action: "a{i}", reason: behavior.name })
        }
      }

      if behaviors.has(:stalls) { break }
    }

    outcome = tasks.limit_waits(1m, () => outcome_of(edit reconciliation, behaviors))
    expect Attempts.all() == attempts
    if failures.is_empty() {
      expect outcome is none
    } else {
      expect outcome == Unfinished { failures, waiting: queue.size }
    }
  }
}
