// The caller's actions for a missing asset, such as opening a ticket.

import ./survey { Asset }

// An action that failed for one asset. `reason` is the text of its failure.
pub data ActionFailure { tag: Text, action: Text, reason: Text }

// A later function can't be generic in its failure, so `add` gives them all the same one.
type Action { run: later fn(Asset) fails ActionFailure }

pub type Actions { stored: List<Action> }

internal fn Actions.new() -> Actions { Actions { stored: [] } }

// Stores an action, to run after those that were added before it. It may use ports, wait and fail.
// `name` is what a report of its failure calls it.
pub fn Actions.add<E: Shown>(edit self, name: Str, action: concurrent fn(Asset) fails E) {
  from action

  claim @stored.size == old @stored.size + 1 and (old @stored).is_prefix_of(@stored)

  @stored.push(Action {
    run: asset => action(asset) catch cause {
      fail ActionFailure { tag: asset.tag, action: name, reason: "{cause}" }
    },
  })
}

// Tries each action once, even if an earlier one failed or the task is canceled, and returns the
// failures.
internal fn Actions.run_for(self, asset: Asset) -> List<ActionFailure> {
  claim Actions.attempt.calls.size == @stored.size
  claim before Actions.attempt(_, position, target) {
    position == Actions.attempt.calls.size and target == asset
  }

  // It returns just the failures that there were, in order.
  claim result == Actions.attempt.calls.filter_map(call => call.result else none)

  var failures = List<ActionFailure>()
  for position in 0..@stored.size {
    if @attempt(position, asset) is some(failure) { failures.push(failure) }
  }

  failures
}

// Runs one action, and returns its failure if it has one. A claim can't name the calls of a stored
// function, so the claims count this one's. Don't run an action anywhere else.
fn Actions.attempt(self, position: Size, asset: Asset) -> ActionFailure? {
  proved require position < @stored.size

  @stored[position].run(asset) catch failure { return failure }
  none
}
