// The caller's actions for a missing asset, such as opening a ticket, and the withdrawals that undo
// them.

import ./survey { Asset, Finding, Status }

// An action or a withdrawal that failed for one asset. `reason` is the text of its failure.
pub data ActionFailure { tag: Text, action: Text, reason: Text }

// One call added two actions, or two withdrawals, with this name, so the second would count as
// already tried.
pub data DuplicateAction { name: Text }

DuplicateAction is Shown {
  fn text(self) -> Text { "more than one action has the name {@name}" }
}

type Action { name: Text, run: later fn(Asset, Status) fails ActionFailure }

pub type Actions { stored: List<Action> }

internal fn Actions.new() -> Actions { Actions { stored: [] } }

// Stores an action, to run after those that were added before it. It may use ports, wait and fail.
// It's known by its name, which is compared exactly.
pub fn Actions.add<E: Shown>(edit self, name: Str, action: concurrent fn(Asset) fails E) {
  from action

  claim @stored.size == old @stored.size + 1 and (old @stored).is_prefix_of(@stored)
  claim @stored[old @stored.size].name == name

  @store(name, (asset, _) => action(asset))
}

// A later function can't be generic in its failure, so this gives them all the same one.
fn Actions.store<E: Shown>(edit self, name: Str, action: concurrent fn(Asset, Status) fails E) {
  from action

  @stored.push(Action {
    name,
    run: (asset, status) => action(asset, status) catch cause {
      fail ActionFailure { tag: asset.tag, action: name, reason: "{cause}" }
    },
  })
}

// They're stored as actions, so that one loop runs both by the same rules.
pub type Withdrawals { internal actions: Actions }

internal fn Withdrawals.new() -> Withdrawals { Withdrawals { actions: Actions.new() } }

// Stores a withdrawal, to run after those that were added before it. `name` is that of the action
// that it undoes. It's given the asset's present status, and may use ports, wait and fail.
pub fn Withdrawals.add<E: Shown>(
  edit self,
  name: Str,
  withdrawal: concurrent fn(Asset, Status) fails E,
) {
  from withdrawal

  claim @actions.stored.size == old @actions.stored.size + 1
  claim (old @actions.stored).is_prefix_of(@actions.stored)
  claim @actions.stored[old @actions.stored.size].name == name

  @actions.store(name, withdrawal)
}

// Returns the actions' names, in the order that they were added.
internal fn Actions.names(self) -> List<Text> {
  claim @are_named(result)

  @stored.map(action => action.name)
}

internal spec fn Actions.are_named(self, names: [Text]) -> Bool {
  names.size == @stored.size and every i, name in names { name == @stored[i].name }
}

// Returns the first name to appear for a second time.
internal fn first_repeat(names: [Text]) -> Text? {
  claim (result is none) == are_distinct(names)
  claim if result is some(name) { is_first_repeat(name, names) }

  var seen = Set<Text>()
  for at, name in names {
    invariant are_distinct(names[..at])
      and every other: Text { seen.has(other) == names[..at].has(other) }

    if not seen.add(name) { return name }
  }

  none
}

internal spec fn are_distinct(names: [Text]) -> Bool {
  every j in 0..names.size {
    every i in 0..j { names[i] != names[j] }
  }
}

internal spec fn is_first_repeat(name: Text, names: [Text]) -> Bool {
  any j in 0..names.size {
    names[j] == name and names[..j].has(name) and are_distinct(names[..j])
  }
}

// Runs one action for one row, and returns its failure if it has one. A claim can't name the calls
// of a stored function, so the claims count this one's. Don't run an action anywhere else. They
// can't read `self` either, which is why it's given the name.
internal fn Actions.attempt(
  self,
  name: Str,
  row: Size,
  position: Size,
  findings: [Finding],
) -> ActionFailure? {
  proved require position < @stored.size and @stored[position].name == name and row < findings.size

  // An importer's release wants an index here proved without the claims, and so would refuse one.
  action = @stored.get(position) else panic("every caller is proved to give an action's position")
  finding = findings.get(row) else panic("every caller is proved to give a finding's row")
  action.run(finding.asset, finding.status) catch failure { return failure }
  none
}
