// What `fire` tries, for any number of actions.

import assetsweep { ActionFailure, DuplicateAction, Reconciliation, Unfinished }
import sim
import tasks
import ./helpers/audits { swept_lab }
import ./helpers/journal { Attempts, Behavior, Journal, Outcome, attempt, fire, outcome_of }

with Attempts = Journal {}

fn numbered_names(count: Size) -> List<Text> { List.filled_by(count, i => "a{i}") }

test "every action runs, however many there are" {
  names = numbered_names(each(1, 2, 3, 300))
  var reconciliation = swept_lab(["scope", "drill"])
  expect fire(edit reconciliation, names)
    == names.map(name => "{name} scope") + names.map(name => "{name} drill")
}

test "every failure is reported, however many there are" {
  tags = List.filled_by(300, i => "tag {i}")
  names = numbered_names(5)
  var reconciliation = swept_lab(tags)
  failures = tags.flat_map(tag => {
    names.map(action => ActionFailure { tag, action, reason: "breaks" })
  })

  outcome = outcome_of(() => _ = fire(edit reconciliation, names, breaks: names))
  expect outcome == :unfinished(Unfinished { failures, waiting: 0 })
}

type Cause = deadline | other_task

// Makes a call, and cancels it once this long has passed.
fn cut_off(cause: Cause, time: Duration, call: fn() fails Unfinished | DuplicateAction) -> Outcome {
  match cause {
    :deadline => tasks.limit_waits(time, () => outcome_of(call))
    :other_task => tasks.cancel_when(() => outcome_of(call), () => _ = tasks.sleep(time))
  }
}

test "a cancel in the middle of an asset's actions keeps the rest for the next call" {
  var reconciliation = swept_lab(["scope", "drill"])
  behaviors: List<Behavior> = [:breaks, :stalls, :works, :stalls, :breaks]
  outcome = cut_off(each(Cause.all), 1m, () => reconciliation.fire(actions => {
    for i, behavior in behaviors {
      actions.add("a{i}", asset => attempt("a{i} {asset.tag}", behavior))
    }
  }))

  failures = [
    ActionFailure { tag: "scope", action: "a0", reason: "breaks" },
    ActionFailure { tag: "scope", action: "a1", reason: "stalls" },
  ]

  expect outcome == :unfinished(Unfinished { failures, waiting: 2 })
  expect Attempts.drain() == ["a0 scope", "a1 scope"]

  names = numbered_names(5)
  expect fire(edit reconciliation, names)
    == names[2..].map(name => "{name} scope") + names.map(name => "{name} drill")
}

test "a cancel from another task is noticed even if no action waits" {
  tags = List.filled_by(500, i => "tag {i}")
  var reconciliation = swept_lab(tags)
  outcome = cut_off(:other_task, 0s, () => _ = fire(edit reconciliation))

  served = Attempts.drain()
  expect served.size < tags.size
  expect outcome == :unfinished(Unfinished { failures: [], waiting: tags.size - served.size })

  // The next call serves just the rest.
  expect served + fire(edit reconciliation) == tags.map(tag => "ticket {tag}")
}

test "a cancel from another task is noticed between one asset's actions, even if none waits" {
  names = numbered_names(500)
  var reconciliation = swept_lab(["scope"])
  outcome = cut_off(:other_task, 0s, () => _ = fire(edit reconciliation, names))

  served = Attempts.drain()
  expect served.size < names.size
  expect outcome == :unfinished(Unfinished { failures: [], waiting: 1 })
  expect served + fire(edit reconciliation, names) == names.map(name => "{name} scope")
}

test "a deadline that's close but hasn't passed stops nothing" {
  var reconciliation = swept_lab(["scope", "drill"])
  tried = tasks.limit_waits(1ms, () => fire(edit reconciliation))
  expect tried == ["ticket scope", "ticket drill"]
}

test "two actions with the same name are refused" {
  var reconciliation = swept_lab(["scope"])
  expect reconciliation.fire(actions => {
    actions.add("notice", asset => Attempts.note("tell ann {asset.tag}"))
    actions.add("notice", asset => Attempts.note("tell bo {asset.tag}"))
  }) fails DuplicateAction { name: "notice" }

  expect Attempts.all().is_empty()
  expect "{DuplicateAction { name: "notice" }}" == "more than one action has the name notice"
}

test "a call that adds no actions uses up nothing" {
  var reconciliation = swept_lab(["scope", "drill"])
  expect fire(edit reconciliation, []).is_empty()
  expect fire(edit reconciliation) == ["ticket scope", "ticket drill"]
}

test "an action's panic isn't caught" {
  sim.allow_panics(1)
  expect tasks.isolated(() => {
    var reconciliation = swept_lab(["scope"])
    reconciliation.fire(actions => {
      actions.add("ticket", _ => panic("a bug"))
      actions.add("notice", asset => Attempts.note(asset.tag))
    })
  }) fails tasks.StopReport { .. }

  expect Attempts.all().is_empty()
}

type AssetCount = Int where 0 <= it <= 4

// There are few names, so that calls often share them. An action can behave differently for each
// asset.
data Planned { number: u8, behaviors: [Behavior; 4] }

fn Planned.name(self) -> Text {
  ["ticket", "Ticket", "ticket ", "notice", "log", ""][@number % 6]
}

type Plans = List<Planned> where it.size <= 6

// A call has a deadline, which passes if one of its actions stalls, or has already if it's late.
// Unless it may repeat a name, only the first action with each is added.
data Call { plans: Plans, is_late: Bool, may_repeat: Bool }

fn make_call(edit reconciliation: Reconciliation, plans: List<Planned>, is_late: Bool) {
  tasks.limit_waits(if is_late { 0s } else { 1m }, () => reconciliation.fire(actions => {
    for plan in plans {
      actions.add(plan.name(), asset => {
        number = asset.tag.to_int() else panic("the tags are numbers")
        attempt("{plan.name()} {asset.tag}", plan.behaviors[number])
      })
    }
  }))
}

// The rules, as plainly as they can be put. `tried` has every attempt so far.
fn model_call(edit tried: List<Text>, tags: [Text], plans: [Planned], is_late: Bool) -> Outcome {
  for i, plan in plans {
    if plans[..i].any(earlier => earlier.name() == plan.name()) { return :refused(plan.name()) }
  }

  var failures = List<ActionFailure>(), is_canceled = is_late
  for number, tag in tags {
    for plan in plans {
      if is_canceled or tried.has("{plan.name()} {tag}") { continue }
      tried.push("{plan.name()} {tag}")
      behavior = plan.behaviors[number]
      if behavior != :works {
        failures.push(ActionFailure { tag, action: plan.name(), reason: behavior.name })
      }

      is_canceled = behavior == :stalls
    }
  }

  waiting = tags.count(tag => plans.any(plan => not tried.has("{plan.name()} {tag}")))
  if failures.is_empty() and waiting == 0 { return :succeeded }
  :unfinished(Unfinished { failures, waiting })
}

test "any series of calls agrees with a plain list of attempts" (
  count: AssetCount,
  calls: List<Call>,
) {
  tags = List.filled_by(count, i => "{i}")
  var reconciliation = swept_lab(tags), tried = List<Text>()
  for call in calls {
    var plans = List<Planned>()
    for plan in call.plans {
      if call.may_repeat or plans.all(other => other.name() != plan.name()) { plans.push(plan) }
    }

    expected = model_call(edit tried, tags, plans, call.is_late)
    expect outcome_of(() => make_call(edit reconciliation, plans, call.is_late)) == expected
    expect Attempts.all() == tried
  }
}
