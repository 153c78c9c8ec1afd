# Notes

## Open questions about the spec
None.

## Rules that must always hold
1. An asset is reported missing exactly when some sweep covered its room and no sweep anywhere read its present tag or an earlier one, however sweeps and retags are interleaved.
2. An asset that any sweep read is never reported missing. A read of a tag that's since been undone wasn't a read of that asset.
3. An asset whose room no sweep covered is reported as unchecked, even if a sweep read it.
4. An asset in a covered room that was read only by sweeps of other rooms is reported as misplaced, even if that was the corridor outside.
5. Every asset in the register is reported, once.
6. No action is tried for an asset that isn't missing at that moment.
7. No action is tried twice for an asset in one reconciliation, whatever sweeps are added and tags are changed, even if an undo makes it missing again. An action is known by its name, compared exactly. It counts as tried once it starts, however it ends, so one that failed is never retried.
8. When `fire` succeeds, each action that it was given has been tried for every asset that's missing now, by this call or an earlier one.
9. No action or withdrawal starts once a cancel or a passed deadline has been seen, and neither uses up one that hadn't started.
10. Only `reconcile` starts a fresh record of what was fired and withdrawn. Adding sweeps forgets none of it, runs no action and can't fail. A retag or an undo forgets none of it, and runs no action or withdrawal.
11. However the sweeps are split among calls, the statuses, readers, unknown tags and rooms to walk are those that reconciling them all at once gives. After a retag, that's with the present tags, and with each read of an earlier tag taken as one of that asset's present tag.
12. A withdrawal is tried at most once for an asset, even if it goes missing and turns up again, only after its action was tried for that asset, and never while the asset is missing.
13. When `withdraw` succeeds, none of that call's withdrawals is still due.
14. No tag, present or earlier, belongs to two assets at once.
15. A retag changes no other asset's status, and a refused one changes nothing at all.

## Other rules
- There's no list of valid rooms. A sweep may cover one that has no assets, such as a corridor.
- A sweep's name is only a label. A sweep, room or tag that's given twice changes no status.
- A sweep that covered no room still counts as having read its tags.
- The rooms to walk are the recorded rooms of the missing and unchecked assets, each with those assets in the register's order. The room with the most comes first, and ties go to the one that the register names first, in any row.
- Adding sweeps returns each asset whose status differs from before that call, once, in the register's order. A status that an asset only passed through, between two of the call's sweeps, isn't reported.
- Adding a small sweep costs far less than reconciling again: 1,000 sweeps of 25 tags, added one by one to a million assets, take seconds at most in an optimized build.
- A retagged asset keeps its place in the register, its room, its custodian and what was tried for it. It's reported, and given to actions and withdrawals, with the new tag.
- A retag costs what that asset's tags and their readers do, however large the audit, and makes no later sweep slower. 10,000 retags among a million assets take seconds at most in an optimized build.
- A retag returns the asset's change of status, if there is one. It's refused if no asset has the present tag, or else if the new one is another asset's, present or earlier. Giving an asset the tag that it has succeeds, and changes nothing.
- `fire` goes through the assets that are missing now, in the register's order. For each, it tries those of this call's actions that are still untried, in the order that this call added them, and uses up nothing else.
- `fire` fails with `Unfinished` exactly when an attempt in this call failed, or a missing asset is waiting for one of this call's actions. It lists only this call's failures.
- A call that adds two actions with one name is refused, with the first name to be added a second time. Nothing runs or is used up. It's refused even if no asset is missing, or the task is canceled.
- An action's panic isn't caught.
- A withdrawal is due for an asset that's no longer missing, if the action of its name was tried for that asset, however it ended, and the withdrawal hasn't been. Nothing is due for a name that was never fired.
- `withdraw` goes through the assets in the register's order. For each, it tries this call's due withdrawals in the order added, and gives them the asset's present status. A misplaced asset that's later found isn't withdrawn again.
- Withdrawals follow the rules of actions on failures, panics, cancels and repeated names, with the same failures. There `waiting` counts the assets with at least one of this call's withdrawals still due.
