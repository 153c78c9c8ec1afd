# Reviews

## 2027-01-07, at cf6027d
Two bugs. Neither is a wrong answer.

### What I tried
All of it was from separate programs that added the package as README.md says.
- 3,000 random audits of 50 calls each, against a model of my own that follows NOTES.md. They mixed sweeps, retags, firing, withdrawing, failures, passed deadlines and repeated names, on 0 to 300 assets. They had repeated sweeps, many ties, and empty, spaced, accented, NUL and long tags. Every answer and order agreed.
- A million assets with 24-character tags: one huge sweep, one huge room, triple overlap, 50 tags that every sweep reads, everything missing with every action failing, and 20,000 rounds of sweep, fire and withdraw. Each took seconds, apart from retagging (bug 2).
- README.md's three programs, which print what it says. A deadline in the middle of a call, and an action that fires another reconciliation. Six ways to copy or tamper with a `Reconciliation`, none of which compiles.
- Releasing a program that imports the package (bug 1).

### Bugs
**1. A program that imports the package can't be released.**
- Input: run `stet new app tool`, and in it `stet add DIR local/assetsweep`, where DIR is a clean clone. Grant `may use tasks`, replace the sample's code and tests with README.md's first program as src/main.stet, and run `stet release`.
- Right answer: a release. SPEC.md asks for a package that other programs import, and `stet release` is how they ship.
- What it did: `release: FAILED: 2 claims aren't proved (deps/local.assetsweep/survey.stet:193, deps/local.assetsweep/survey.stet:194)`, and built nothing. It's the same on a second run, with `--thorough`, with the package's saved proofs copied in, and for a program that only calls `reconcile`. A program that also retags failed on those and two more, at survey.stet:66 and 319.
- `stet run` and `stet build` work, and `stet release` in the package's own folder passes. It isn't new with retagging: b776548 fails on two claims too.

**2. Relabeling many assets takes minutes, where reconciling afresh takes seconds.**
- Input: a million assets with tags of one length, as RFID tags are (`E28011606000020` and a nine-digit number), 50 to a room. Three sweeps of each room read all its tags. Retag the first 10,000, which is 1%, to unread tags of the same form, in an optimized build.
- Right answer: seconds. Reconciling the whole audit takes 4 s, but the ticket rules that out as a cure, since it fires everything again.
- What it did: the retags took 242 s. Relabeling all of a 100,000-asset register that was swept in the same way took 254 s, against 0.5 s to reconcile it.
- README.md does say that a retag looks through every sweep, but puts that at about 1 ms for a million reads. I measured 6 to 9 ms with these tags, and over 4 ms with its own bench, test/retags.sh.

### For the owner to decide
README.md or NOTES.md allows each of these, but each could hurt a user. In 1 to 4, the register is A (ann's) and B (bo's), both in the lab.
1. **A sweep that's uploaded late can get a ticket opened for an asset that it read.** A handheld reads A in the lab. A is retagged as N, and only then is that sweep added. N is missing and gets a ticket. With the two calls the other way round, it's found. SPEC.md says that an asset that any sweep read is never reported missing. Should an old tag go on counting until another asset takes it? NOTES.md's open questions don't ask this.
2. **One read can clear two assets.** A sweep reads only A, and B gets a ticket. The two labels turn out to be mixed up in the register, so they're swapped by way of a spare tag. Now both are found and the ticket is withdrawn, though only one label was ever read. By the ticket's rule 2, ann's asset would be missing. This follows from NOTES.md's question 1.
3. **A mistyped retag hides a loss for good.** B is missing and has a ticket. It's retagged by mistake as X, a stray tag that was read in the lab, and at once retagged back. B stays found, its ticket is withdrawn, and no room is left to walk. This is NOTES.md's question 2.
4. **A restart forgets the reads of old tags, as well as what was fired.** A is found, and retagged as N. Reconciling the same sweeps with the updated register makes N missing, and opens a ticket. A caller can save and replay its retags, but can't save what was fired.
5. **A ticket can be left unopened, or left open.** An action that failed is reported once, and the next `fire` succeeds without retrying it. Withdrawing `Ticket` when `ticket` was fired succeeds, and closes nothing. A ticket that was opened before a retag is withdrawn under the new tag, and the withdrawal isn't told the old one.

## 2027-01-07, a second look, at 4cc320c
Two more bugs. Both are slowness that takes a large audit, and neither is a wrong answer. The code hasn't changed since the review above, so its two bugs are still open.

### What I tried
- The cost of later sweeps once assets have been retagged (bug 3), and overlapping sweeps in a development build (bug 4).
- Opening tickets over HTTP, at a desk that refused them, dropped the connection, stalled or was down. Actions that fail in several ways, have their own deadlines, races and tasks, or use a port under different providers. Each failure was reported under the right tag, and held up no other action.
- A real SIGTERM while firing for a million assets. It reported 824,477 waiting, and after a second call each asset had had its action exactly once. `as_cleanup` and `tasks.uncanceled` in an importing program, on the real clock.
- Eight tasks that share one reconciliation through a mailbox, and fire under short deadlines, add sweeps, retag and withdraw. No ticket was opened or closed twice, and those left open were just the missing assets'. Four reconciliations at once, where one's failure cancels the rest.
- 1,500 random audits against a model of my own, in an optimized build and as a JavaScript library. They passed tags from asset to asset, and had registers of about 32, 53, 64 and 128 rows. Every answer agreed. A Wasm library builds, but this machine's node can't run one that waits.
- `stet publish`, and `stet prove` in an importing program. Both add to bug 1. The importer's `stet prove --thorough` fails on the same two claims, so it can't pass a gate like this project's. Publishing passes, but warns that importers can't assume the package's claims, since survey.stet:371 isn't proved for them.

### Bugs
**3. Once assets are retagged, each sweep that reads them from the corridor is slower than the last.**
- Input: 100 assets in the lab, all read by a sweep of the lab. Retag them all, and add another sweep of the lab that reads the new tags. Then add 40,000 sweeps, one to a call, that cover the corridor and read those 100 tags. Use an optimized build.
- Right answer: about 2 s, which is what the same sweeps take if the assets keep their tags. No status changes. SPEC.md's own case is a corridor reader that catches tags behind the doors, NOTES.md says that adding a small sweep is cheap, and README.md gives no cost of a retag beyond the call itself.
- What it did: 164 s. The time is quadratic: 1.9 s for 5,000 sweeps, and 38 s for 20,000.
- At README.md's size, a million assets and 20,000 sweeps added one by one, 50 retagged assets that every sweep reads take it from 1.8 s to 18 s. 500 take it from 8 s to 221 s. An audit of a few thousand sweeps would hardly notice.

**4. With overlapping sweeps, a development build is several times slower than README.md says.**
- Input: 80,000 assets, 50 to a room. Three sweeps of each room read 49 of its tags. Reconcile them under `stet run`.
- Right answer: "10 to 20 s for 80,000", as README.md says, for a package whose sweeps are meant to overlap. An optimized build takes 0.2 s.
- What it did: 45 s, and 72 s on a busier machine. With one sweep of each room it's 14 s, so the figure only holds where sweeps don't overlap. 10,000 assets with ten sweeps of each room took 7 s, against README.md's "under a second".

### For the owner to decide
These follow on from the five above. README.md or NOTES.md allows each, but each could hurt a user.

6. **Retagging a misplaced asset loses where to look for it.** A is recorded in the lab, which was swept, and only a sweep of the shop read it. Retag it as N. It's still misplaced, but `sweeps_that_read` is now empty for both N and A, and there's no room to walk. No call leads to the shop. This is part of NOTES.md's question 1.
7. **A blank tag counts as a tag.** An asset whose tag is empty is found if a sweep of its room has an empty tag too, as when a reader's file is split at each newline. So a loss is hidden. Two such assets refuse the whole register, with "the register has more than one asset with the tag " and nothing after it. Should an empty tag be refused?
8. **A failure keeps only its text.** The desk's 400, 401, 404, 409 and 422 all become "the peer refused it". Whether the ticket may have been opened anyway is only in the wording. A failed action is never retried, so this is all that's left to follow it up by, unless the action catches its own failure.
