// What `fire` tries, for any number of actions. These actions note each attempt without waiting, so
// one that's made after a cancel shows up too.

import assetsweep {
  ActionFailure, Asset, DuplicateAction, Reconciliation, Sweep, Unfinished, reconcile,
}
import sim
import tasks

shared type Journal { entries: List<Text> = [] }

fn Journal.note(edit self, entry: Str) { @entries.push(entry) }
fn Journal.all(self) -> List<Text> { @entries }

shared port Attempts = Journal { note, all }

with Attempts = Journal {}

// An action that stalls waits until its task is canceled, and then fails.
type Behavior = works | breaks | stalls

data Problem { reason: Text }

Problem is Shown {
  fn text(self) -> Text { @reason }
}

fn attempt(name: Str, asset: Asset, behavior: Behavior) {
  Attempts.note("{name} {asset.tag}")
  match behavior {
    :works => {}
    :breaks => fail Problem { reason: "breaks" }
    :stalls => if tasks.sleep(1h) is not :woke { fail Problem { reason: "stalls" } }
  }
}

fn all_missing(tags: [Text]) -> Reconciliation {
  register = tags.map(tag => Asset { tag, room: "lab" })
  reconcile(register, [Sweep { name: "lab", rooms: ["lab"], tags: [] }])
}

// Fires an action for each behavior. They're named a0, a1 and so on.
fn fire(edit reconciliation: Reconciliation, behaviors: List<Behavior>) {
  reconciliation.fire(actions => {
    for i, behavior in behaviors {
      name = "a{i}"
      actions.add(name, asset => attempt(name, asset, behavior))
    }
  })
}

// Fires, and returns the failure if there was one.
fn outcome_of(edit reconciliation: Reconciliation, behaviors: List<Behavior>) -> Unfinished? {
  fire(edit reconciliation, behaviors) catch Unfinished(unfinished) { return unfinished }
  none
}

test "every action runs, however many there are" {
  count = each(1, 2, 3, 300)
  var reconciliation = all_missing(["scope", "drill"])
  fire(edit reconciliation, List.filled(count, :works))
  expect Attempts.all()
    == List.filled_by(count, i => "a{i} scope") + List.filled_by(count, i => "a{i} drill")
}

test "every failure is reported, however many there are" {
  tags = List.filled_by(300, i => "tag {i}")
  var reconciliation = all_missing(tags)
  failures = tags.flat_map(tag => {
    List.filled_by(5, i => ActionFailure { tag, action: "a{i}", reason: "breaks" })
  })

  outcome = outcome_of(edit reconciliation, List.filled(5, :breaks))
  expect outcome == Unfinished { failures, waiting: 0 }
}

type Cause = deadline | other_task

test "a cancel in the middle of an asset's actions keeps the rest for the next call" {
  var reconciliation = all_missing(["scope", "drill"])
  behaviors: List<Behavior> = [:breaks, :stalls, :works, :stalls, :breaks]
  outcome = match each(Cause.all) {
    :deadline => tasks.limit_waits(1m, () => outcome_of(edit reconciliation, behaviors))
    :other_task =>
      tasks.cancel_when(() => outcome_of(edit reconciliation, behaviors), () => _ = tasks.sleep(1m))
  }

  failures = [
    ActionFailure { tag: "scope", action: "a0", reason: "breaks" },
    ActionFailure { tag: "scope", action: "a1", reason: "stalls" },
  ]

  expect outcome == Unfinished { failures, waiting: 2 }
  expect Attempts.all() == ["a0 scope", "a1 scope"]

  fire(edit reconciliation, List.filled(5, :works))
  expect Attempts.all()
    == List.filled_by(5, i => "a{i} scope") + List.filled_by(5, i => "a{i} drill")
}

test "a cancel from another task is noticed even if no action waits" {
  count = 500
  var reconciliation = all_missing(List.filled_by(count, i => "tag {i}"))
  outcome =
    tasks.cancel_when(() => outcome_of(edit reconciliation, [:works]), () => _ = tasks.sleep(0s))

  served = Attempts.all().size
  expect served < count
  expect outcome == Unfinished { failures: [], waiting: count - served }

  // The next call serves just the rest.
  fire(edit reconciliation, [:works])
  expect Attempts.all() == List.filled_by(count, i => "a0 tag {i}")
}

test "a cancel from another task is noticed between one asset's actions, even if none waits" {
  behaviors: List<Behavior> = List.filled(500, :works)
  var reconciliation = all_missing(["scope"])
  outcome =
    tasks.cancel_when(() => outcome_of(edit reconciliation, behaviors), () => _ = tasks.sleep(0s))

  expect Attempts.all().size < behaviors.size
  expect outcome == Unfinished { failures: [], waiting: 1 }

  fire(edit reconciliation, behaviors)
  expect Attempts.all() == List.filled_by(behaviors.size, i => "a{i} scope")
}

test "a deadline that's close but hasn't passed stops nothing" {
  var reconciliation = all_missing(["scope", "drill"])
  tasks.limit_waits(1ms, () => fire(edit reconciliation, [:works]))
  expect Attempts.all() == ["a0 scope", "a0 drill"]
}

test "two actions with the same name are refused" {
  var reconciliation = all_missing(["scope"])
  expect reconciliation.fire(actions => {
    actions.add("notice", asset => Attempts.note("tell ann {asset.tag}"))
    actions.add("notice", asset => Attempts.note("tell bo {asset.tag}"))
  }) fails DuplicateAction { name: "notice" }

  expect Attempts.all().is_empty()
  expect "{DuplicateAction { name: "notice" }}" == "more than one action has the name notice"
}

test "a call that adds no actions uses up nothing" {
  var reconciliation = all_missing(["scope", "drill"])
  fire(edit reconciliation, [])
  fire(edit reconciliation, [:works])
  expect Attempts.all() == ["a0 scope", "a0 drill"]
}

test "an action's panic isn't caught" {
  sim.allow_panics(1)
  expect tasks.isolated(() => {
    var reconciliation = all_missing(["scope"])
    reconciliation.fire(actions => {
      actions.add("ticket", _ => panic("a bug"))
      actions.add("notice", asset => Attempts.note(asset.tag))
    })
  }) fails tasks.StopReport { .. }

  expect Attempts.all().is_empty()
}

type AssetCount = Int where 0 <= it <= 4

// There are few names, so that calls often share them. An action can behave differently for each
// asset.
data Planned { number: u8, behaviors: [Behavior; 4] }

fn Planned.name(self) -> Text {
  ["ticket", "Ticket", "ticket ", "notice", "log", ""][@number % 6]
}

type Plans = List<Planned> where it.size <= 6

// A call has a deadline, which passes if one of its actions stalls, or has already if it's late.
// Unless it may repeat a name, only the first action with each is added.
data Call { plans: Plans, is_late: Bool, may_repeat: Bool }

type Outcome = succeeded | unfinished(Unfinished) | refused(Text)

fn make_call(edit reconciliation: Reconciliation, plans: List<Planned>, is_late: Bool) -> Outcome {
  tasks.limit_waits(if is_late { 0s } else { 1m }, () => reconciliation.fire(actions => {
    for plan in plans {
      actions.add(plan.name(), asset => {
        number = asset.tag.to_int() else panic("the tags are numbers")
        attempt(plan.name(), asset, plan.behaviors[number])
      })
    }
  })) catch problem {
    return match problem {
      Unfinished(unfinished) => :unfinished(unfinished)
      DuplicateAction(duplicate) => :refused(duplicate.name)
    }
  }

  :succeeded
}

// The rules, as plainly as they can be put. `tried` has every attempt so far.
fn model_call(edit tried: List<Text>, tags: [Text], plans: [Planned], is_late: Bool) -> Outcome {
  for i, plan in plans {
    if plans[..i].any(earlier => earlier.name() == plan.name()) { return :refused(plan.name()) }
  }

  var failures = List<ActionFailure>(), is_canceled = is_late
  for number, tag in tags {
    for plan in plans {
      if is_canceled or tried.has("{plan.name()} {tag}") { continue }
      tried.push("{plan.name()} {tag}")
      behavior = plan.behaviors[number]
      if behavior != :works {
        failures.push(ActionFailure { tag, action: plan.name(), reason: behavior.name })
      }

      is_canceled = behavior == :stalls
    }
  }

  waiting = tags.count(tag => plans.any(plan => not tried.has("{plan.name()} {tag}")))
  if failures.is_empty() and waiting == 0 { return :succeeded }
  :unfinished(Unfinished { failures, waiting })
}

test "any series of calls agrees with a plain list of attempts" (
  count: AssetCount,
  calls: List<Call>,
) {
  tags = List.filled_by(count, i => "{i}")
  var reconciliation = all_missing(tags), tried = List<Text>()
  for call in calls {
    var plans = List<Planned>()
    for plan in call.plans {
      if call.may_repeat or plans.all(other => other.name() != plan.name()) { plans.push(plan) }
    }

    expected = model_call(edit tried, tags, plans, call.is_late)
    expect make_call(edit reconciliation, plans, call.is_late) == expected
    expect Attempts.all() == tried
  }
}
