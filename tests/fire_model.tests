// Any series of calls of `fire`, compared with a plain list of attempts.

import assetsweep { ActionFailure, Reconciliation, Unfinished }
import tasks
import ./helpers/audits { swept_lab }
import ./helpers/journal { Attempts, Behavior, Journal, Outcome, attempt, outcome_of }

with Attempts = Journal {}

type AssetCount = Int where 0 <= it <= 4

// There are few names, so that calls often share them. An action can behave differently for each
// asset.
data Planned { number: u8, behaviors: [Behavior; 4] }

fn Planned.name(self) -> Text {
  ["ticket", "Ticket", "ticket ", "notice", "log", ""][@number % 6]
}

type Plans = List<Planned> where it.size <= 6

// A call has a deadline, which passes if one of its actions stalls, or has already if it's late.
// Unless it may repeat a name, only the first action with each is added.
data Call { plans: Plans, is_late: Bool, may_repeat: Bool }

fn make_call(edit reconciliation: Reconciliation, plans: List<Planned>, is_late: Bool) {
  tasks.limit_waits(if is_late { 0s } else { 1m }, () => reconciliation.fire(actions => {
    for plan in plans {
      actions.add(plan.name(), asset => {
        number = asset.tag.to_int() else panic("the tags are numbers")
        attempt("{plan.name()} {asset.tag}", plan.behaviors[number])
      })
    }
  }))
}

// The rules, as plainly as they can be put. `tried` has every attempt so far.
fn model_call(edit tried: List<Text>, tags: [Text], plans: [Planned], is_late: Bool) -> Outcome {
  for i, plan in plans {
    if plans[..i].any(earlier => earlier.name() == plan.name()) { return :refused(plan.name()) }
  }

  var failures = List<ActionFailure>(), is_canceled = is_late
  for number, tag in tags {
    for plan in plans {
      if is_canceled or tried.has("{plan.name()} {tag}") { continue }
      tried.push("{plan.name()} {tag}")
      behavior = plan.behaviors[number]
      if behavior != :works {
        failures.push(ActionFailure { tag, action: plan.name(), reason: behavior.name })
      }

      is_canceled = behavior == :stalls
    }
  }

  waiting = tags.count(tag => plans.any(plan => not tried.has("{plan.name()} {tag}")))
  if failures.is_empty() and waiting == 0 { return :succeeded }
  :unfinished(Unfinished { failures, waiting })
}

test "any series of calls agrees with a plain list of attempts" (
  count: AssetCount,
  calls: List<Call>,
) {
  tags = List.filled_by(count, i => "{i}")
  var reconciliation = swept_lab(tags), tried = List<Text>()
  for call in calls {
    var plans = List<Planned>()
    for plan in call.plans {
      if call.may_repeat or plans.all(other => other.name() != plan.name()) { plans.push(plan) }
    }

    expected = model_call(edit tried, tags, plans, call.is_late)
    expect outcome_of(() => make_call(edit reconciliation, plans, call.is_late)) == expected
    expect Attempts.all() == tried
  }
}
