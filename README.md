# assetsweep
Facilities teams audit their equipment by walking rooms with handheld tag readers. Each walk is a *sweep*. Sweeps overlap, because a reader in a corridor also catches the tags behind the doors, so an asset that one sweep missed may well have been read by another.

This Stet package merges the sweeps with the *register*, which lists each asset and its recorded room. It tells you which assets are found, misplaced, missing or unchecked, and fires your actions, such as opening a ticket, for just the missing ones. It also takes follow-up sweeps and new tags, and withdraws those actions for the assets that turn up.

## Using it
Add it to your program with `stet add DIR local/assetsweep`, where DIR is this folder. To fire or withdraw actions, also put `may use tasks` on an indented line below its entry in your package.stet. Then save this as your src/main.stet, and `stet run` prints the text below it.

```stet
import local/assetsweep { Asset, Sweep }

fn main() {
  register = [
    Asset { tag: "scope", room: "lab", custodian: "ann" },
    Asset { tag: "drill", room: "shop", custodian: "bo" },
  ]

  sweeps = [
    Sweep { name: "morning", rooms: ["lab", "shop"], tags: [] },
    Sweep { name: "noon", rooms: ["lab"], tags: ["scope"] },
  ]

  var reconciliation = assetsweep.reconcile(register, sweeps)
  for finding in reconciliation.findings {
    Console.print("{finding.asset.tag}: {finding.status.name}")
  }

  reconciliation.fire(actions => {
    actions.add("ticket", asset => Console.print("please look for {asset.tag}"))
  })
}
```

```text
scope: found
drill: missing
please look for drill
```

demo/main.stet is a longer example, with every status and an action that fails. This table gives an asset's status, and the next lists the calls.

| Did a sweep cover its room? | Which sweeps read its tag? | Status |
|-|-|-|
| yes | at least one that covered its room | `:found` |
| yes | only others | `:misplaced` |
| yes | none | `:missing` |
| no | any, or none | `:unchecked` |

| Call | What it does |
|-|-|
| `reconcile(register, sweeps)` | Merges the sweeps. It fails with `DuplicateTag` if two assets have one tag. |
| `.findings` | Each asset with its status, in the register's order. |
| `.assets(status)` | The assets that have one status. |
| `.sweeps_that_read(tag)` | The sweeps that read the asset whose present tag this is, under any of its tags. Their rooms are where to look for it. |
| `.unknown_tags()` | The tags that were read but are no asset's present or earlier tag. |
| `.fire(actions => …)` | Tries the actions that you add, in order, for each missing asset that hasn't had them. |
| `.rooms_to_walk()` | Each room that has missing or unchecked assets, with those assets. The room with the most comes first, and ties go to the one that the register names first. |
| `.add_sweeps(sweeps)` | Adds follow-up sweeps. It returns each asset whose status changed, with its `old_status` and `new_status`, in the register's order. |
| `.retag(tag, new_tag)` | Gives an asset a new tag, or undoes its retags back to an earlier one. It returns the asset's change of status, or none. It fails with `NoSuchAsset` or `TagInUse`. |
| `.withdraw(withdrawals => …)` | Tries the withdrawals that you add, in order, for each asset that had their actions and is no longer missing. |

### Firing
An action is known by its name, compared exactly, and each name is tried at most once for each missing asset. So you can open tickets in one call of `fire` and notify custodians in a later one. A call tries just those of its own actions that are still untried, asset by asset, in the order that it added them. One that adds two actions with one name fails with `DuplicateAction`, which has the first name to be repeated, and runs nothing.

An action may use ports, wait and fail. It counts as tried once it starts. A failure holds up no other action, and isn't retried. Once it has tried them all, `fire` fails with `Unfinished`, which lists that call's failures.

If its task is canceled or passes a deadline, `fire` stops before the next action, even in the middle of an asset's. `Unfinished` then says how many assets are `waiting` for at least one of that call's actions. Those that weren't started aren't failures, and a later call that adds them tries them.

An action that a deadline or a cancel cuts off is reported as a failure and never retried, since it may have done its work anyway. To let one finish, wrap it in `as_cleanup`, which can keep waiting until 5 s past the deadline:

```stet
actions.add("ticket", asset => as_cleanup(() => open_ticket(asset)))
```

If it needs longer, a program can give it a time limit of its own, with `tasks.uncanceled(30s, () => open_ticket(asset))`. Either way, `fire` returns that much later, and starts nothing more. If that's over 5 s late, Stet logs a warning about `yield_now`, which is harmless here.

### Walking again
Here's a whole round: fire, list the rooms, add sweeps, withdraw, and fire again.

```stet
import local/assetsweep { Actions, Asset, Sweep }

fn add_actions(edit actions: Actions) {
  actions.add("ticket", asset => Console.print("open a ticket for {asset.tag}"))
}

fn main() {
  register = [
    Asset { tag: "scope", room: "lab" },
    Asset { tag: "pump", room: "lab" },
    Asset { tag: "drill", room: "shop" },
  ]

  morning = Sweep { name: "morning", rooms: ["lab"], tags: [] }
  var reconciliation = assetsweep.reconcile(register, [morning])
  reconciliation.fire(add_actions)

  for walk in reconciliation.rooms_to_walk() {
    Console.print("walk the {walk.room} for {walk.assets.map(asset => asset.tag).join(", ")}")
  }

  noon = Sweep { name: "noon", rooms: ["lab", "shop"], tags: ["scope"] }
  for change in reconciliation.add_sweeps([noon]) {
    Console.print("{change.asset.tag}: {change.old_status.name} to {change.new_status.name}")
  }

  reconciliation.withdraw(withdrawals => {
    withdrawals.add("ticket", (asset, status) => {
      Console.print("close the ticket for {asset.tag}, which is {status.name}")
    })
  })

  reconciliation.fire(add_actions)
}
```

```text
open a ticket for scope
open a ticket for pump
walk the lab for scope, pump
walk the shop for drill
scope: missing to found
drill: unchecked to missing
close the ticket for scope, which is found
open a ticket for drill
```

After `add_sweeps`, every answer is the one that reconciling all the sweeps at once would give, counting a read of an asset's earlier tag as one of its present tag. It runs no action, can't fail, and forgets nothing that was tried, so the pump gets no second ticket. `fire` then serves the assets that are missing now.

Add a withdrawal under the name of the action that it undoes. It's *due* for an asset that's no longer missing, if that action was tried for it and the withdrawal hasn't been. An action that failed or was cut off counts as tried, so expect to be asked to close a ticket that was never opened.

A withdrawal is given the asset's present status, `:found` or `:misplaced`. It's tried only once, even if a misplaced asset is found later. All that's said under Firing holds for withdrawals too, with the same failures. There, `waiting` counts the assets with one of that call's withdrawals still due.

### Replacing a tag
When an asset gets a new tag, call `retag` with its present tag and the new one. Here the scope's tag is torn, and the auditor has stuck on N1 and scanned that.

```stet
import local/assetsweep { Asset, Sweep }

fn main() {
  register = [Asset { tag: "scope", room: "lab" }]
  morning = Sweep { name: "morning", rooms: ["lab"], tags: ["N1"] }
  var reconciliation = assetsweep.reconcile(register, [morning])
  reconciliation.fire(actions => {
    actions.add("ticket", asset => Console.print("open a ticket for {asset.tag}"))
  })

  if reconciliation.retag("scope", "N1") is some(change) {
    Console.print("{change.asset.tag}: {change.old_status.name} to {change.new_status.name}")
  }

  reconciliation.withdraw(withdrawals => {
    withdrawals.add("ticket", (asset, _) => Console.print("close the ticket for {asset.tag}"))
  })
}
```

```text
open a ticket for scope
N1: missing to found
close the ticket for N1
```

The asset keeps its place, its room, its custodian and all that was tried for it. From then on, actions and withdrawals are given the new tag, so if you file tickets by tag, refile them as you retag. A retag runs no action or withdrawal.

**An asset keeps its earlier tags.** A read of any of them counts as a read of its present tag does, whether the sweep was added before the retag or after. Its readers are the sweeps that read any of its tags, once each, in the order that they were given. An earlier tag isn't unknown, but an asset is reported, retagged and asked about by its present tag alone.

`retag` fails with `NoSuchAsset` if no asset has the present tag, or else with `TagInUse` if the new one is another asset's, present or earlier. Each has the `tag` at fault, and changes nothing. Giving an asset the tag that it has succeeds, and changes nothing either.

**To undo a mistaken retag, give the asset its earlier tag back.** That undoes every retag that it has had since. The undone tags were never really its own, so they're free again, and unknown if a sweep read them. Its status goes by the tags that remain, so it can be missing again, and `retag` returns that change. An undo runs nothing, and forgets nothing that was fired or withdrawn.

## Limits
**What you give it**
- Tags and rooms are compared exactly, so give them the same case and spacing everywhere. There's no list of valid rooms, since a sweep may cover one that has no assets, such as a corridor. So a misspelled room isn't an error, and leaves the real one uncovered.
- An empty tag counts as a tag, so drop the blank lines from a reader's file. Otherwise one would count as a read of an asset whose tag was left empty, and hide its loss.

**Restarts**
- A `Reconciliation` lives in memory, and can't be saved or copied. Calling `reconcile` again, as after a restart, makes a new one that fires afresh.
- The new one knows no earlier tags either, so an asset that was read only under one of those can be missing. To avoid that, start from the original register and repeat your retags.

**Actions and withdrawals**
- A failed attempt is reported once and never retried, so the next call can succeed with a ticket still unopened.
- A failure keeps only its text. If you need more, catch it inside your action.
- An action's panic isn't caught. If one panics or never returns, the rest aren't run and no failure is reported.
- A withdrawal with a misspelled name succeeds and closes nothing, since nothing is due for a name that was never fired.
- Other tasks may run between two actions, even if yours never wait. So `fire` and `withdraw` count as waits, and can't be called inside a shared value's method.

**Retags**
- Going back to an earlier tag always means an undo. If an asset really does get an old tag back, the reads of the tags in between stop counting for it.
- Two assets can't swap tags, even by way of a spare one, since each keeps the tag that it had.
- A withdrawal is given the asset's present tag, and isn't told the one that its ticket was opened under.
- A withdrawn ticket isn't opened again, even if an undo makes its asset missing again. So look for `:missing` in the change that `retag` returns, and follow that up yourself.

**Size and speed**
- In an optimized build, a million assets and 20,000 sweeps take up to about 2 s and 670 MB. At that size, adding 1,000 sweeps of 25 tags takes about 0.1 s in all, and 10,000 retags take about 10 ms.
- A retag looks only at that asset's tags and the sweeps that read them, and doesn't slow down later sweeps. `rooms_to_walk` reads every asset each time.
- A development build, which `stet run` makes, takes quadratic time: under a second for 10,000 assets, and about 5 s for 80,000.

## What's proved
SPEC.md's four rules are proved for every register and every series of calls on one `Reconciliation`:
1. An asset is reported missing exactly when a sweep covered its room and no sweep anywhere read its present tag or an earlier one.
2. An asset that any sweep read is never reported missing, unless you undo the retag that gave it the tag that was read.
3. An asset whose room no sweep covered is reported as unchecked.
4. Each action is tried at most once for an asset, and only while that asset is missing.

So are these:
- A register is refused exactly when it has a tag twice. Otherwise each asset is reported once, in order, with the status in the table above, however the sweeps are split among calls.
- `assets` and `rooms_to_walk` return just what the table of calls says, and so do `sweeps_that_read` and `unknown_tags`, apart from what's only tested below. `add_sweeps` and `retag` return just the changes that they made.
- No tag, present or earlier, belongs to two assets. A retag is refused, made or undone as described above, and changes no other asset. One that's refused changes nothing.
- A withdrawal is tried at most once for an asset, and only for a found or misplaced one that its action was tried for.
- `fire` and `withdraw` are refused exactly when they repeat a name. Otherwise they try all that's due, in order, until they see a cancel, and use up nothing that they didn't start. They then fail exactly when an attempt failed or an asset is left waiting, and report just those failures and that number.

The compiler also checks that actions are tried only inside `fire` and `withdraw`, and that only `reconcile` starts a fresh record of what was tried.

The proofs assume the claims of Stet's standard library and of bitset. Those about firing and withdrawing are made with this project's own actions, and don't cover what yours do, such as firing another `Reconciliation`. The package calls `panic` in three places, each on a lookup that's proved to succeed.

## What's only tested
- The actions and withdrawals that you add are the ones that are tried. Trying one calls your function once, with the right asset and status, and reports its failure under the right tag and name.
- A deadline or a cancel is noticed, and not before it happens. `as_cleanup` and `tasks.uncanceled` let an action finish past one.
- `sweeps_that_read` and `unknown_tags` are in the right order, and a sweep is listed once for each time that it was given.
- The failures have the right text, and small calls stay quick as an audit grows.
- A program that imports the package can be proved and released.

## Working on it
Start with assetsweep.stet, which has the public calls and their claims. Each other file begins by saying what it's for. The tests are in tests/, and what they share is in tests/helpers/.

To check a change, run `stet prove --thorough`, and then `stet test --thorough --scripts`, which also runs the programs in bench/ and releases an importer. Run slow/readme.sh by hand. It releases the three programs above, and checks what they print.
