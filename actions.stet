// The caller's actions for a missing asset, such as opening a ticket.

import ./survey { Asset }

// An action that failed for one asset. `reason` is the text of its failure.
pub data ActionFailure { tag: Text, action: Text, reason: Text }

// A later function can't be generic in its failure, so `add` gives them all the same one.
type Action { run: later fn(Asset) fails ActionFailure }

pub type Actions { stored: List<Action> }

internal fn Actions.new() -> Actions { Actions { stored: [] } }

// Stores an action, to run after those that were added before it. It may use ports, wait and fail.
// `name` is what a report of its failure calls it.
pub fn Actions.add<E: Shown>(edit self, name: Str, action: concurrent fn(Asset) fails E) {
  from action

  @stored.push(Action {
    run: asset => action(asset) catch cause {
      fail ActionFailure { tag: asset.tag, action: name, reason: "{cause}" }
    },
  })
}

// Tries each action once, even if an earlier one failed, and returns the failures.
internal fn Actions.run_for(self, asset: Asset) -> List<ActionFailure> {
  var failures = List<ActionFailure>()
  for action in @stored {
    action.run(asset) catch failure { failures.push(failure) }
  }

  failures
}
