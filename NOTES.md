# Notes

## Open questions about the spec
None.

## Rules that must always hold
1. An asset is reported missing exactly when some sweep covered its room and no sweep anywhere read its tag.
2. An asset that any sweep read is never reported missing.
3. An asset whose room no sweep covered is reported as unchecked, even if a sweep read it.
4. An asset in a covered room that was read only by sweeps of other rooms is reported as misplaced, even if that was the corridor outside.
5. Every asset in the register is reported, once.
6. No action is tried for an asset that isn't missing.
7. No action is tried twice for an asset in one reconciliation. An action is known by its name, compared exactly. It counts as tried once it starts, however it ends, so one that failed is never retried.
8. When `fire` succeeds, each action that it was given has been tried for every missing asset, by this call or an earlier one.
9. No action starts once a cancel or a passed deadline has been seen, and neither uses up an action that hadn't started.
10. Only `reconcile` starts a fresh record of what was fired.

## Other rules
- There's no list of valid rooms. A sweep may cover one that has no assets, such as a corridor.
- A sweep's name is only a label. A sweep, room or tag that's given twice changes no status.
- A sweep that covered no room still counts as having read its tags.
- `fire` goes through the missing assets in the register's order. For each, it tries those of this call's actions that are still untried, in the order that this call added them, and uses up nothing else.
- `fire` fails with `Unfinished` exactly when an attempt in this call failed, or a missing asset is waiting for one of this call's actions. It lists only this call's failures.
- A call that adds two actions with one name is refused, with the first name to be added a second time. Nothing runs or is used up. It's refused even if no asset is missing, or the task is canceled.
- An action's panic isn't caught.
