# Notes

## Rules that must always hold
1. An asset is reported missing exactly when some sweep covered its room and no sweep anywhere read its present tag or an earlier one, however sweeps and retags are interleaved. So an asset that any sweep read is never reported missing. A read of a tag that's since been undone wasn't a read of that asset.
2. An asset whose room no sweep covered is reported as unchecked, even if a sweep read it.
3. An asset in a covered room that was read only by sweeps of other rooms is reported as misplaced, even if that was the corridor outside.
4. Every asset in the register is reported, once.
5. No action is tried for an asset that isn't missing at that moment.
6. A withdrawal is tried only after its action was tried for that asset, and never while the asset is missing.
7. No action or withdrawal is tried twice for an asset in one reconciliation, whatever sweeps are added and tags are changed, even if the asset goes missing or turns up a second time. Each is known by its name, compared exactly. It counts as tried once it starts, however it ends, so one that failed is never retried.
8. When `fire` or `withdraw` succeeds, none of that call's actions or withdrawals is still due for any asset: each has been tried, by this call or an earlier one.
9. No action or withdrawal starts once a cancel or a passed deadline has been seen, and neither uses up one that hadn't started.
10. Only `reconcile` starts a fresh record of what was fired and withdrawn. Adding sweeps, a retag and an undo forget none of it, and run no action or withdrawal.
11. Adding sweeps can't fail. However they're split among calls, the statuses, readers, unknown tags and rooms to walk are those that reconciling them all at once gives. After a retag, that's with the present tags, and with each read of an earlier tag taken as one of that asset's present tag.
12. No tag, present or earlier, belongs to two assets at once.
13. A retag changes no other asset's status, and a refused one changes nothing at all.

## Other rules
- Two sweeps may have the same name. A sweep, room or tag that's given twice changes no status.
- A sweep that covered no room still counts as having read its tags.
- `add_sweeps` doesn't report a status that an asset only passed through, between two of that call's sweeps.
- A call that adds two actions or withdrawals with one name is refused even if nothing is due, or the task is canceled.
