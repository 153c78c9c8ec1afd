# assetsweep
A Stet package that reconciles an asset register with the tags read by overlapping audit sweeps, and fires your actions, such as opening a ticket, for the assets that are missing.

## Using it
Add it to your program with `stet add DIR local/assetsweep`. To fire actions, also put `may use tasks` on an indented line below its entry in your package.stet.

```stet
import local/assetsweep { Asset, Sweep }

fn main() {
  register = [
    Asset { tag: "scope", room: "lab", custodian: "ann" },
    Asset { tag: "drill", room: "shop", custodian: "bo" },
  ]

  sweeps = [
    Sweep { name: "morning", rooms: ["lab", "shop"], tags: [] },
    Sweep { name: "noon", rooms: ["lab"], tags: ["scope"] },
  ]

  var reconciliation = assetsweep.reconcile(register, sweeps)
  for finding in reconciliation.findings {
    Console.print("{finding.asset.tag}: {finding.status.name}")
  }

  reconciliation.fire(actions => {
    actions.add("ticket", asset => Console.print("please look for {asset.tag}"))
  })
}
```

That prints `scope: found`, `drill: missing` and `please look for drill`. demo/main.stet is a longer example, with every status and an action that fails.

| Did a sweep cover its room? | Which sweeps read its tag? | Status |
|-|-|-|
| yes | at least one that covered its room | `:found` |
| yes | only others | `:misplaced` |
| yes | none | `:missing` |
| no | any, or none | `:unchecked` |

| Call | What it does |
|-|-|
| `reconcile(register, sweeps)` | Merges the sweeps. It fails with `DuplicateTag` if two assets have one tag. |
| `.findings` | Each asset with its status, in the register's order. |
| `.assets(status)` | The assets that have one status. |
| `.sweeps_that_read(tag)` | The sweeps that read a registered asset, whose rooms are where to look for it. |
| `.unknown_tags()` | The tags that were read but aren't in the register. |
| `.fire(actions => …)` | Tries the actions that you add, in order, for each missing asset that hasn't had them. |

Tags and rooms are compared exactly, so give them the same case and spacing in the register and the sweeps.

An action is known by its name, compared exactly, and each name is tried at most once for each missing asset. So you can open tickets in one call of `fire` and notify custodians in a later one. A call tries just those of its own actions that are still untried, asset by asset, in the order that it added them. One that adds two actions with one name fails with `DuplicateAction`, and runs nothing.

An action may use ports, wait and fail. It counts as tried once it starts. A failure holds up no other action, and isn't retried. Once it has tried them all, `fire` fails with `Unfinished`, which lists that call's failures.

If its task is canceled or passes a deadline, `fire` stops before the next action, even in the middle of an asset's. `Unfinished` then says how many assets are `waiting` for at least one of that call's actions. Those that weren't started aren't failures, and a later call that adds them tries them.

An action that a deadline or a cancel cuts off is reported as a failure and never retried, since it may have done its work anyway. To let one finish, wrap it in `as_cleanup`, which can keep waiting until 5 s past the deadline:

```stet
actions.add("ticket", asset => as_cleanup(() => open_ticket(asset)))
```

If it needs longer, a program can give it a time limit of its own, with `tasks.uncanceled(30s, () => open_ticket(asset))`. Either way, `fire` returns that much later, and starts nothing more. If that's over 5 s late, Stet logs a warning about `yield_now`, which is harmless here.

Other tasks may run between two actions, even if yours never wait. So `fire` counts as a wait, and can't be called inside a shared value's method.

"At most once" is for one `Reconciliation`, which lives in memory and can't be copied. Calling `reconcile` again, as after a restart, makes a new one that fires afresh.

A million assets and 20,000 sweeps take about 2 s and 700 MB in an optimized build (bench/large.stet). A development build, which `stet run` makes, checks a whole idmap each time that it grows. So its time is quadratic: under a second for 10,000 assets, and 10 to 20 s for 80,000.

## What's proved
- A register is refused exactly when it has a tag twice, and the refusal names such a tag. Otherwise each asset is reported once, in the register's order, with the status in the table above. So an asset that any sweep read is never missing.
- `assets(status)` has just the assets with that status, in the register's order.
- `sweeps_that_read` has just the sweeps that read a registered asset, whatever its status. `unknown_tags` has just the tags that some sweep read and the register lacks, once each. Firing changes none of these answers.
- An action is tried only for missing assets, in the register's order, and never twice for one, however often `fire` is called. It's used up for just the assets that it was tried for, so a cancel costs none that hadn't started. The same goes for any public method on `edit self` that's added later, and actions are tried only inside `fire`.
- Adding an action keeps those before it. A call tries only its own actions, asset by asset and then in the order they were added, and passes over none that's untried.
- `fire` looks for a cancel before each action, and starts none once it has seen one. Unless the call is refused, nothing else leaves an asset waiting.
- A call is refused exactly when two of its actions have one name. The refusal gives the first name to be added a second time, and nothing is tried or used up.
- Any other call fails exactly when one of its attempts failed, or an asset is left waiting for one of its actions. `Unfinished` then has just that call's failures, in order, and the number waiting. So when `fire` succeeds, each of its actions has been tried for every missing asset.

## What the compiler enforces
- A `Reconciliation` can't be copied, and nor can its record of what was fired.
- Only `reconcile` starts a fresh record. So a function in assetsweep.stet that resets a `Reconciliation`, or builds a second from its fields with an empty record, doesn't compile. test/no_copy.sh and test/no_reset.sh try these.

## Where the proofs stop
- They count *attempts*, which are calls of `Actions.attempt`, since a claim can't name the calls of a stored function. That an attempt runs your function is only tested. So is noticing a cancel, which is the one line of `should_stop`.
- They don't cover what your actions do. If one panics or never returns, the rest aren't run and no failure is reported.
- Those about `add` and `fire` are made for the actions in this project, and are about one `Reconciliation`. They don't count what an action does by calling `fire` on another.
- New code in the package could still lose a record on purpose: by putting another reconciliation's in its place, such as one from a fresh call of `reconcile`, or by giving tally.stet a second way to make one. None does today, and callers can't.
- They assume the claims of Stet's standard library, such as idmap's.

## What's only tested
- That the actions that you add are the ones that `fire` goes through, and that an attempt calls its action once, with the asset, and reports its failure under the right tag and name. That's tested against a plain list of attempts, with cancels, and when calls and replies are lost.
- That a deadline, or a cancel from another task, is noticed, and not before it happens, even if no action waits.
- That `as_cleanup` and `tasks.uncanceled` let an action finish past a deadline.
- The order of `sweeps_that_read` and `unknown_tags`, and that a sweep is listed once each time it was given. Both are compared with a plain search.
- The text of the failures.
- That a million assets get the right answers.

## What's checked at run time
- That an asset is linked to its room, as its status is worked out. This is the package's only `panic`, and every asset is proved to have that link.
