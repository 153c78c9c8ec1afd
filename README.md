# assetsweep
A Stet package that reconciles an asset register with the tags read by overlapping audit sweeps, and fires your actions, such as opening a ticket, for the assets that are missing.

## Using it
Add it to your program with `stet add DIR local/assetsweep`. To fire actions, also put `may use tasks` on an indented line below its entry in your package.stet.

```stet
import local/assetsweep { Asset, Sweep }

fn main() {
  register = [
    Asset { tag: "scope", room: "lab", custodian: "ann" },
    Asset { tag: "drill", room: "shop", custodian: "bo" },
  ]

  sweeps = [
    Sweep { name: "morning", rooms: ["lab", "shop"], tags: [] },
    Sweep { name: "noon", rooms: ["lab"], tags: ["scope"] },
  ]

  var reconciliation = assetsweep.reconcile(register, sweeps)
  for finding in reconciliation.findings {
    Console.print("{finding.asset.tag}: {finding.status.name}")
  }

  reconciliation.fire(actions => {
    actions.add("ticket", asset => Console.print("please look for {asset.tag}"))
  })
}
```

That prints `scope: found`, `drill: missing` and `please look for drill`. demo/main.stet is a longer example, with every status and an action that fails.

| Did a sweep cover its room? | Which sweeps read its tag? | Status |
|-|-|-|
| yes | at least one that covered its room | `:found` |
| yes | only others | `:misplaced` |
| yes | none | `:missing` |
| no | any, or none | `:unchecked` |

| Call | What it does |
|-|-|
| `reconcile(register, sweeps)` | Merges the sweeps. It fails with `DuplicateTag` if two assets have one tag. |
| `.findings` | Each asset with its status, in the register's order. |
| `.assets(status)` | The assets that have one status. |
| `.sweeps_that_read(tag)` | The sweeps that read a registered asset, whose rooms are where to look for it. |
| `.unknown_tags()` | The tags that were read but aren't in the register. |
| `.fire(actions => …)` | Runs the actions that you add, in order, for each missing asset. |

Tags and rooms are compared exactly, so give them the same case and spacing in the register and the sweeps.

An action may use ports, wait and fail. A failure holds up no other action, and isn't retried. Once it has tried them all, `fire` fails with `Unfinished`, which lists each failure. If its task is canceled or passes a deadline, it stops before the next asset, and `Unfinished` says how many are waiting. Calling `fire` again serves only those.

"At most once" is for one `Reconciliation`, which lives in memory and can't be copied. Calling `reconcile` again, as after a restart, makes a new one that fires afresh.

A million assets and 20,000 sweeps take about 2 s and 700 MB in an optimized build (bench/large.stet). A development build slows down sharply past some tens of thousands.

## What's proved
- A register is refused exactly when it has a tag twice. Otherwise each asset is reported once, with the status in the table above. So an asset that any sweep read is never missing.
- `assets(status)` has just the assets with that status.
- Only missing assets get a turn at the actions, and none gets two, however often `fire` is called. Every one has had its turn when `fire` ends, unless it was canceled, and then it fails.

## What's only tested
- That a turn runs each action once, in order, and that every failure is reported, even when calls and replies are lost.
- That a deadline stops the firing.
- `sweeps_that_read` and `unknown_tags`.
