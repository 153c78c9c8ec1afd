# Notes

## Open questions about the spec
1. **What becomes of an asset that was read, and is then given a tag that no sweep has read?** The retag ticket says that its status goes by the new tag, which would make it missing and open a ticket for it. SPEC.md says that an asset that any sweep read is never reported missing (rule 2), and that wins. So until a sweep reads the new tag, its status goes by the reads that it had before the retag. All else follows the ticket: it has no readers meanwhile, the old tag is listed as unknown, and once the new tag is read only that counts, so a found asset can become misplaced. Should the earlier reads count for good, and be listed as its readers?
2. **Should there be a way to undo a mistaken retag?** By rule 2 there's none. A missing asset that's given a tag that was read has been read, and giving it its old tag back doesn't make it missing again.

## Rules that must always hold
1. An asset is reported missing exactly when some sweep covered its room and no sweep anywhere read its tag. That's its present tag, or an earlier one in a sweep that was added before that tag was replaced.
2. An asset that any sweep read is never reported missing, however it's retagged.
3. An asset whose room no sweep covered is reported as unchecked, even if a sweep read it.
4. An asset in a covered room that was read only by sweeps of other rooms is reported as misplaced, even if that was the corridor outside.
5. Every asset in the register is reported, once.
6. No action is tried for an asset that isn't missing at that moment.
7. No action is tried twice for an asset in one reconciliation, whatever sweeps are added and tags are changed. An action is known by its name, compared exactly. It counts as tried once it starts, however it ends, so one that failed is never retried.
8. When `fire` succeeds, each action that it was given has been tried for every asset that's missing now, by this call or an earlier one.
9. No action or withdrawal starts once a cancel or a passed deadline has been seen, and neither uses up one that hadn't started.
10. Only `reconcile` starts a fresh record of what was fired and withdrawn. Adding sweeps forgets none of it, runs no action and can't fail. A retag forgets none of it, and runs no action or withdrawal.
11. However the sweeps are split among calls, the statuses, readers, unknown tags and rooms to walk are those that reconciling them all at once gives. After a retag, that's with the present tags, except for the status of an asset that was read only under an earlier tag (question 1).
12. A withdrawal is tried at most once for an asset, only after its action was tried for that asset, and never while the asset is missing.
13. When `withdraw` succeeds, none of that call's withdrawals is still due.
14. No two assets ever have one tag.
15. A retag changes no other asset's status, and a refused one changes nothing at all.

## Other rules
- There's no list of valid rooms. A sweep may cover one that has no assets, such as a corridor.
- A sweep's name is only a label. A sweep, room or tag that's given twice changes no status.
- A sweep that covered no room still counts as having read its tags.
- The rooms to walk are the recorded rooms of the missing and unchecked assets, each with those assets in the register's order. The room with the most comes first, and ties go to the one that the register names first, in any row.
- Adding sweeps returns each asset whose status differs from before that call, once, in the register's order. A status that an asset only passed through, between two of the call's sweeps, isn't reported.
- Adding a small sweep costs far less than reconciling again: 1,000 sweeps of 25 tags, added one by one to a million assets, take seconds at most in an optimized build.
- A retagged asset keeps its place in the register, its room, its custodian and what was tried for it. It's reported, and given to actions and withdrawals, with the new tag.
- Every read of an asset's new tag counts for it, whether it was added before the retag or after, and even if another asset had that tag then.
- The old tag leaves the register, and is free for any asset. It's an unknown tag if any sweep read it, and a sweep that's added after the retag does nothing for the asset by reading it.
- A retag returns the asset's change of status, if there is one. It's refused if no asset has the present tag, or else if another has the new one. Giving an asset the tag that it has succeeds, and changes nothing.
- `fire` goes through the assets that are missing now, in the register's order. For each, it tries those of this call's actions that are still untried, in the order that this call added them, and uses up nothing else.
- `fire` fails with `Unfinished` exactly when an attempt in this call failed, or a missing asset is waiting for one of this call's actions. It lists only this call's failures.
- A call that adds two actions with one name is refused, with the first name to be added a second time. Nothing runs or is used up. It's refused even if no asset is missing, or the task is canceled.
- An action's panic isn't caught.
- A withdrawal is due for an asset that's no longer missing, if the action of its name was tried for that asset, however it ended, and the withdrawal hasn't been. Nothing is due for a name that was never fired.
- `withdraw` goes through the assets in the register's order. For each, it tries this call's due withdrawals in the order added, and gives them the asset's present status. A misplaced asset that's later found isn't withdrawn again.
- Withdrawals follow the rules of actions on failures, panics, cancels and repeated names, with the same failures. There `waiting` counts the assets with at least one of this call's withdrawals still due.
