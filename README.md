# assetsweep
A Stet package that reconciles an asset register with the tags read by overlapping audit sweeps, and fires your actions, such as opening a ticket, for the assets that are missing. It takes follow-up sweeps and new tags too, and withdraws those actions for the assets that turn up.

## Using it
Add it to your program with `stet add DIR local/assetsweep`. To fire or withdraw actions, also put `may use tasks` on an indented line below its entry in your package.stet.

```stet
import local/assetsweep { Asset, Sweep }

fn main() {
  register = [
    Asset { tag: "scope", room: "lab", custodian: "ann" },
    Asset { tag: "drill", room: "shop", custodian: "bo" },
  ]

  sweeps = [
    Sweep { name: "morning", rooms: ["lab", "shop"], tags: [] },
    Sweep { name: "noon", rooms: ["lab"], tags: ["scope"] },
  ]

  var reconciliation = assetsweep.reconcile(register, sweeps)
  for finding in reconciliation.findings {
    Console.print("{finding.asset.tag}: {finding.status.name}")
  }

  reconciliation.fire(actions => {
    actions.add("ticket", asset => Console.print("please look for {asset.tag}"))
  })
}
```

```text
scope: found
drill: missing
please look for drill
```

demo/main.stet is a longer example, with every status and an action that fails.

| Did a sweep cover its room? | Which sweeps read its tag? | Status |
|-|-|-|
| yes | at least one that covered its room | `:found` |
| yes | only others | `:misplaced` |
| yes | none | `:missing` |
| no | any, or none | `:unchecked` |

| Call | What it does |
|-|-|
| `reconcile(register, sweeps)` | Merges the sweeps. It fails with `DuplicateTag` if two assets have one tag. |
| `.findings` | Each asset with its status, in the register's order. |
| `.assets(status)` | The assets that have one status. |
| `.sweeps_that_read(tag)` | The sweeps that read the asset whose present tag this is, under any of its tags. Their rooms are where to look for it. |
| `.unknown_tags()` | The tags that were read but are no asset's present or earlier tag. |
| `.fire(actions => …)` | Tries the actions that you add, in order, for each missing asset that hasn't had them. |
| `.rooms_to_walk()` | Each room that has missing or unchecked assets, with those assets. The room with the most comes first, and ties go to the one that the register names first. |
| `.add_sweeps(sweeps)` | Adds follow-up sweeps. It returns each asset whose status changed, with its `old_status` and `new_status`, in the register's order. |
| `.retag(tag, new_tag)` | Gives an asset a new tag, or undoes its retags back to an earlier one. It returns the asset's change of status, or none. It fails with `NoSuchAsset` or `TagInUse`. |
| `.withdraw(withdrawals => …)` | Tries the withdrawals that you add, in order, for each asset that had their actions and is no longer missing. |

Tags and rooms are compared exactly, so give them the same case and spacing in the register and the sweeps.

### Firing
An action is known by its name, compared exactly, and each name is tried at most once for each missing asset. So you can open tickets in one call of `fire` and notify custodians in a later one. A call tries just those of its own actions that are still untried, asset by asset, in the order that it added them. One that adds two actions with one name fails with `DuplicateAction`, and runs nothing.

An action may use ports, wait and fail. It counts as tried once it starts. A failure holds up no other action, and isn't retried. Once it has tried them all, `fire` fails with `Unfinished`, which lists that call's failures.

If its task is canceled or passes a deadline, `fire` stops before the next action, even in the middle of an asset's. `Unfinished` then says how many assets are `waiting` for at least one of that call's actions. Those that weren't started aren't failures, and a later call that adds them tries them.

An action that a deadline or a cancel cuts off is reported as a failure and never retried, since it may have done its work anyway. To let one finish, wrap it in `as_cleanup`, which can keep waiting until 5 s past the deadline:

```stet
actions.add("ticket", asset => as_cleanup(() => open_ticket(asset)))
```

If it needs longer, a program can give it a time limit of its own, with `tasks.uncanceled(30s, () => open_ticket(asset))`. Either way, `fire` returns that much later, and starts nothing more. If that's over 5 s late, Stet logs a warning about `yield_now`, which is harmless here.

Other tasks may run between two actions, even if yours never wait. So `fire` counts as a wait, and can't be called inside a shared value's method.

### Walking again
Here's a whole round: fire, list the rooms, add sweeps, withdraw, and fire again.

```stet
import local/assetsweep { Actions, Asset, Sweep }

fn add_actions(edit actions: Actions) {
  actions.add("ticket", asset => Console.print("open a ticket for {asset.tag}"))
}

fn main() {
  register = [
    Asset { tag: "scope", room: "lab" },
    Asset { tag: "pump", room: "lab" },
    Asset { tag: "drill", room: "shop" },
  ]

  morning = Sweep { name: "morning", rooms: ["lab"], tags: [] }
  var reconciliation = assetsweep.reconcile(register, [morning])
  reconciliation.fire(add_actions)

  for walk in reconciliation.rooms_to_walk() {
    Console.print("walk the {walk.room} for {walk.assets.map(asset => asset.tag).join(", ")}")
  }

  noon = Sweep { name: "noon", rooms: ["lab", "shop"], tags: ["scope"] }
  for change in reconciliation.add_sweeps([noon]) {
    Console.print("{change.asset.tag}: {change.old_status.name} to {change.new_status.name}")
  }

  reconciliation.withdraw(withdrawals => {
    withdrawals.add("ticket", (asset, status) => {
      Console.print("close the ticket for {asset.tag}, which is {status.name}")
    })
  })

  reconciliation.fire(add_actions)
}
```

```text
open a ticket for scope
open a ticket for pump
walk the lab for scope, pump
walk the shop for drill
scope: missing to found
drill: unchecked to missing
close the ticket for scope, which is found
open a ticket for drill
```

After `add_sweeps`, every answer is the one that reconciling all the sweeps at once would give, counting a read of an asset's earlier tag as one of its present tag. It runs no action, can't fail, and forgets nothing that was tried, so the pump gets no second ticket. `fire` then serves the assets that are missing now.

Add a withdrawal under the name of the action that it undoes. It's *due* for an asset that's no longer missing, if that action was tried for it and the withdrawal hasn't been. An action that failed or was cut off counts as tried, so expect to be asked to close a ticket that was never opened. A name that was never fired isn't an error, and nothing is due for it.

A withdrawal is given the asset's present status, `:found` or `:misplaced`. It's tried only once, even if a misplaced asset is found later. All that's said under Firing holds for withdrawals too, with the same failures. There, `waiting` counts the assets with one of that call's withdrawals still due.

### Replacing a label
When an asset gets a new label, call `retag` with its present tag and the new one. Here the scope's label is torn, and the auditor has stuck on N1 and scanned that.

```stet
import local/assetsweep { Asset, Sweep }

fn main() {
  register = [Asset { tag: "scope", room: "lab" }]
  morning = Sweep { name: "morning", rooms: ["lab"], tags: ["N1"] }
  var reconciliation = assetsweep.reconcile(register, [morning])
  reconciliation.fire(actions => {
    actions.add("ticket", asset => Console.print("open a ticket for {asset.tag}"))
  })

  if reconciliation.retag("scope", "N1") is some(change) {
    Console.print("{change.asset.tag}: {change.old_status.name} to {change.new_status.name}")
  }

  reconciliation.withdraw(withdrawals => {
    withdrawals.add("ticket", (asset, _) => Console.print("close the ticket for {asset.tag}"))
  })
}
```

```text
open a ticket for scope
N1: missing to found
close the ticket for N1
```

The asset keeps its place, its room, its custodian and all that was tried for it. From then on, actions and withdrawals are given the new tag, so if you file tickets by tag, refile them as you retag. A retag runs no action or withdrawal.

**An asset keeps its earlier tags.** A read of any of them counts as a read of its present tag does, whether the sweep was added before the retag or after. Its readers are the sweeps that read any of its tags, once each, in the order that they were given. An earlier tag isn't unknown, but an asset is reported, retagged and asked about by its present tag alone.

`retag` fails with `NoSuchAsset` if no asset has the present tag, or else with `TagInUse` if the new one is another asset's, present or earlier. Each has the `tag` at fault, and changes nothing. Giving an asset the tag that it has succeeds, and changes nothing either.

**To undo a mistaken retag, give the asset its earlier tag back.** That undoes every retag that it has had since. The undone tags were never really its own, so they're free again, and unknown if a sweep read them. Its status goes by the tags that remain, so it can be missing again, and `retag` returns that change. An undo runs nothing, and forgets nothing that was fired or withdrawn.

These rules have three limits:
- Going back to an earlier tag always means an undo. If an asset really does get an old label back, the reads of the labels in between stop counting for it.
- Two assets can't swap tags, even by way of a spare one, since each keeps the tag that it had.
- A withdrawn ticket isn't opened again, even if an undo makes its asset missing again. So look for `:missing` in the change that `retag` returns, and follow that up yourself.

### Limits
"At most once" is for one `Reconciliation`, which lives in memory and can't be copied. Calling `reconcile` again, as after a restart, makes a new one that fires afresh.

In an optimized build:
- A million assets and 20,000 sweeps take about 2 s and 670 MB (bench/large.stet).
- Adding 1,000 sweeps of 25 tags to a million assets, one by one, takes about 0.1 s in all (bench/follow_ups.stet). `rooms_to_walk` reads every asset each time.
- Retagging 10,000 of a million assets, each read by three sweeps, takes about 10 ms in all (bench/relabeling.stet). A retag looks only at that asset's tags and their readers, so it takes about 1 µs there, and about 50 µs for a misplaced asset that 20,000 sweeps have read.
- Retags don't slow down later sweeps. Adding 20,000 that each read 100 retagged assets takes about 0.1 s in all (bench/corridor.stet).

A development build, which `stet run` makes, checks a whole idmap each time that it grows. So its time is quadratic: under a second for 10,000 assets, and about 5 s for 80,000.

## What's proved
These are about one `Reconciliation`. A new one, as after a restart, knows nothing of what was fired, or of which tags an asset used to have. For actions and withdrawals, what's proved is which are tried, and when. That trying one calls your function is only tested.

- A register is refused exactly when it has a tag twice, and the refusal names such a tag. Otherwise each asset is reported once, in the register's order, with the status in the table under Using it.
- `assets(status)` has just the assets with that status, in the register's order.
- `sweeps_that_read` has just the sweeps that read any tag of the asset with that present tag, whatever its status, and none for any other tag. `unknown_tags` has just the tags that some sweep read and that are no asset's present or earlier tag, once each.
- `rooms_to_walk` has just the rooms with missing or unchecked assets, once each, with those assets in the register's order. They're ordered by how many they have, and then by their first row in the register.
- The statuses, readers, unknown tags and rooms to walk go only by the register, each asset's tags and the sweeps. So it doesn't matter how the sweeps are split among calls, or whether they're added before a retag or after. Firing and withdrawing change none of the answers.
- `add_sweeps` returns just the assets whose status differs, once each, in the register's order, with the old and new status. It never makes a found or misplaced asset missing or unchecked.
- No tag, present or earlier, belongs to two assets at once. A retag is refused exactly when no asset has the present tag, or else the new one is another's, present or earlier, and the refusal says which and names that tag. One that's refused, or gives an asset its own tag, changes nothing at all.
- Any other retag gives the asset its new tag, and keeps its place, room and custodian. It changes no other asset or its status, and returns a change exactly when this one's status differs.
- The asset keeps its earlier tags, unless it's given one of them. Then it loses just those that came after. Nothing else changes an asset's tags.
- An asset's status is the one in the table, counting the reads of all its tags. So it's missing exactly when its room was covered and no sweep read its present tag or an earlier one.
- An asset that a sweep read can become missing only by an undo of its own retags.
- Adding sweeps and retagging run no action or withdrawal, and forget none that was tried.
- An action is tried only for assets that are missing at that moment, and never twice for one, whatever calls are made, sweeps are added and tags are changed or undone.
- A withdrawal is tried only for a found or misplaced asset that its action was tried for, and never twice for one.
- An action or withdrawal counts as tried only for the assets that it started for, so a cancel loses none that hadn't started. They're tried only inside `fire` and `withdraw`.

These hold for `withdraw` and its withdrawals as they do for `fire`:
- Adding an action keeps those before it. A call tries only its own actions, in the register's order and then in the order they were added, and passes over none that's due.
- A call looks for a cancel before each action, and starts none once it has seen one. Unless the call is refused, nothing else leaves an asset waiting.
- A call is refused exactly when two of its actions have one name. The refusal gives the first name to be added a second time, and nothing is tried or used up.
- Any other call fails exactly when one of its attempts failed, or an asset is left waiting for one of its actions. `Unfinished` then has just that call's failures, in order, and `waiting` is exactly the number of waiting assets. So when a call succeeds, none of its actions is still due for any asset.

## What the compiler enforces
- A `Reconciliation` can't be copied, and nor can its record of what was fired and withdrawn.
- `add_sweeps` can't fail. Neither it nor `retag` can wait or use a port.
- Only `reconcile` starts a fresh record. So a function in assetsweep.stet that resets a `Reconciliation`, or builds a second from its fields with an empty record, doesn't compile. test/no_copy.sh and test/no_reset.sh try these.

## Where the proofs stop
- They count *attempts*, which are calls of `Actions.attempt`, since a claim can't name the calls of a stored function. Noticing a cancel, which is the one line of `should_stop`, is only tested.
- They don't cover what your actions do. If one panics or never returns, the rest aren't run and no failure is reported.
- Those about `add`, `fire` and `withdraw` are made for the actions and withdrawals in this project. They don't count what an action does by calling `fire` or `withdraw` on another `Reconciliation`.
- Any public method on `edit self` that's added later has to record just what it tries, and try nothing twice. But new code in the package could still lose a record on purpose: by putting another reconciliation's in its place, such as one from a fresh call of `reconcile`, or by giving tally.stet a second way to make one. None does today, and callers can't.
- They assume the claims of Stet's standard library, such as idmap's, and those of bitset.

## What's only tested
- That the actions and withdrawals that you add are the ones that `fire` and `withdraw` go through. Also that an attempt calls its function once, with the asset and for a withdrawal its status, and reports its failure under the right tag and name. That's tested against a plain list of attempts, with cancels, and when calls and replies are lost.
- That a deadline, or a cancel from another task, is noticed, and not before it happens, even if no action waits.
- That `as_cleanup` and `tasks.uncanceled` let an action finish past a deadline.
- The order of `sweeps_that_read` and `unknown_tags`, and that a sweep is listed once each time it was given. Both are compared with a plain search, and after adding sweeps or retagging, with reconciling them all at once. A sweep that read two of an asset's tags is listed once.
- The text of the failures.
- That a million assets get the right answers, and that small sweeps and retags stay quick as an audit grows (bench/growth.stet).
- That a program which imports the package can be proved and released. It has to prove some of the package's claims again, without proofs/found/. test/importer.sh tries one that makes every call. slow/readme.sh, which `stet test` doesn't run, releases the three programs above and checks what they print.

## What's checked at run time
- That an asset is linked to its room, as its status is worked out. Every asset is proved to have that link.
- That an attempt's action and asset exist. That's proved of every call too. These are the package's only calls of `panic`.
