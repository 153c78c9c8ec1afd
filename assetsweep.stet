// Reconciles an asset register with the tags that overlapping audit sweeps read, fires the caller's
// actions for the assets that are missing, and withdraws them for those that turn up.

pub module

must only panic explicitly

import bitset { BitSet }
import runs
import tasks
import ./actions { are_distinct, first_repeat, is_first_repeat }
import ./changes {
  are_in_order, are_the_changes, is_missing, missing_rows, update_status, update_statuses,
}
import ./row_count { count_below, number_below }
import ./survey {
  Survey, has_distinct_tags, is_covered, is_registered, is_repeated, was_read, was_read_in,
}
import ./tag_index { after_retag }
import ./tally { Kind, Tally }
import ./walks

part firing

pub type Asset = survey.Asset
pub type Sweep = survey.Sweep
pub type Status = survey.Status
pub type Finding = survey.Finding
pub type DuplicateTag = survey.DuplicateTag
pub type NoSuchAsset = survey.NoSuchAsset
pub type TagInUse = survey.TagInUse
pub type Change = changes.Change
pub type RoomToWalk = walks.RoomToWalk
pub type Actions = actions.Actions
pub type Withdrawals = actions.Withdrawals
pub type ActionFailure = actions.ActionFailure
pub type DuplicateAction = actions.DuplicateAction

// Actions and withdrawals run only inside these calls.
claim never uses Actions.attempt except [Reconciliation.fire, Reconciliation.withdraw]

// Only `reconcile` starts a fresh record of what was fired. A Tally can't be copied, and only its
// own module can build one, so no other function here can reset a Reconciliation or build a second.
claim never uses Tally.new except [reconcile]

// It's unique because a copy could fire for the same assets again.
pub unique type Reconciliation {
  // One for each asset, in the register's order. Callers read this field directly, so it has its
  // own copy of each asset, whose tag `retag` keeps up to date.
  pub readonly findings: List<Finding>,
  survey: Survey,

  // The positions in `findings`, or rows, of the assets that are missing.
  missing: BitSet,
  tally: Tally,
}
  claim @survey.agrees_with(@findings)

  // An asset is missing exactly when its room was covered and none of its tags was read.
  claim every row, finding in @findings {
    (finding.status == :missing)
      == (is_covered(finding.asset.room, @survey.all_sweeps())
        and not was_read(@survey.tags_of(row), @survey.all_sweeps()))
  }
  claim every row: Int { @missing.has(row) == is_missing(row, @findings) }
  claim every name: Text {
    every row: Int {
      if @tally.has(:action, name, row) {
        0 <= row < @findings.size and @findings[row].status != :unchecked
      }
    }
  }
  claim every pub method except [add_sweeps, retag] { identical(@survey, old @survey) }
  claim every pub method except [add_sweeps, retag] { @findings == old @findings }

  // The harm: nobody is chased for an asset that a sweep read. `retag` claims the same, unless it's
  // undoing that asset's retags.
  claim every pub method except [retag] {
    every row, finding in @findings {
      if was_read((old @survey).tags_of(row), (old @survey).all_sweeps()) {
        was_read(@survey.tags_of(row), @survey.all_sweeps()) and finding.status != :missing
      }
    }
  }

  // A method records just the attempts that it makes, even if it does so by calling `fire` or
  // `withdraw`, and makes only those that are due. As no tag is in two rows, nothing is tried twice
  // for one.
  claim every pub method { @records_the_attempts(old self) }
  claim every pub method except [add_sweeps, retag] {
    before Actions.attempt(_, name, row, _, findings) {
      findings == old @findings
        and row < findings.size
        and (old self).is_due(kind_for(findings[row].status), name, row)
        and Actions.attempt(_, name, row) never called
    }
  }

  // Nothing is started without a fresh look for a cancel, or once one has been seen.
  claim every pub method except [add_sweeps, retag] {
    before Actions.attempt(_, _, _, _, _) {
      last should_stop returned false
        and should_stop never returned true
        and after Actions.attempt returned _ { should_stop called }
    }
  }

  // A call is refused exactly when it repeats a name, and then it does nothing.
  claim every pub method except [add_sweeps, retag] {
    (fails DuplicateAction { .. }) == not are_distinct(given_names())
  }
  claim every pub method except [add_sweeps, retag] {
    if fails DuplicateAction { name } {
      is_first_repeat(name, given_names()) and Actions.attempt never called
    }
  }

  // It reports just its own failures.
  claim every pub method except [add_sweeps, retag] {
    if fails Unfinished { failures, .. } { failures == failures_so_far() }
  }

  // Each attempt is the first that's left of this call's: by asset, and then in the order added.
  claim every pub method except [add_sweeps, retag] {
    before Actions.attempt(_, name, row, position, findings) {
      row < findings.size
        and (old self).is_next(kind_for(findings[row].status), name, row, position)
    }
  }

  // The harm: no ticket is opened or closed twice, by this call alone or by it and an earlier one.
  claim every pub method except [add_sweeps, retag] {
    before Actions.attempt(_, name, row, _, findings) {
      row < findings.size and (old self).is_first_try(kind_for(findings[row].status), name, row)
    }
  }

// What `fire` and `withdraw` fail with, once they've tried all that they can.
pub data Unfinished {
  failures: List<ActionFailure>,

  // How many assets still have one of this call's actions or withdrawals due, because the task was
  // canceled.
  waiting: Size,
}

Unfinished is Shown {
  fn text(self) -> Text {
    var parts = @failures.map(each => "{each.action} failed for {each.tag}: {each.reason}")
    if @waiting > 0 {
      parts.push("canceled with {@waiting.with_noun("asset", "assets")} waiting")
    }

    parts.join("; ")
  }
}

// Merges an audit's sweeps. Tags and rooms are compared exactly as they're spelled.
pub fn reconcile(register: [Asset], sweeps: [Sweep]) -> Reconciliation fails DuplicateTag {
  claim succeeds == has_distinct_tags(register)
  claim if fails DuplicateTag { tag } { is_repeated(tag, register) }
  claim if succeeds { result.tally.is_blank() }
  claim if succeeds {
    every row, asset in register { result.survey.tags_of(row) == [asset.tag] }
  }

  claim if succeeds {
    result.survey.register() == register and result.survey.all_sweeps() == sweeps
  }

  claim if succeeds { result.findings.map(finding => finding.asset) == register }
  claim if succeeds {
    every finding in result.findings { follows_the_table(finding, [finding.asset.tag], sweeps) }
  }

  // The harm, in terms of the inputs alone: nobody is chased for an asset that a sweep read.
  claim if succeeds {
    every sweep in sweeps {
      every asset in result.assets(:missing) { not sweep.tags.has(asset.tag) }
    }
  }

  merged = Survey.new(register, sweeps)
  findings = merged.findings()
  Reconciliation { missing: missing_rows(findings), findings, survey: merged, tally: Tally.new() }
}

// The spec's rules, which leave one status for an asset that has these tags.
spec fn follows_the_table(finding: Finding, tags: [Text], sweeps: [Sweep]) -> Bool {
  Finding { asset, status } = finding
  is_swept = is_covered(asset.room, sweeps)
  is_read = was_read(tags, sweeps)
  is_at_home = was_read_in(asset.room, tags, sweeps)
  (status == :missing) == (is_swept and not is_read)
    and (status == :unchecked) == (not is_swept)
    and (status == :found) == is_at_home
    and (status == :misplaced) == (is_swept and is_read and not is_at_home)
}

// Adds follow-up sweeps, as if `reconcile` had been given them after the others. Returns each asset
// whose status now differs, in the register's order. It runs no action, and forgets none.
pub fn Reconciliation.add_sweeps(edit self, sweeps: [Sweep]) -> List<Change> uses nothing {
  // Every answer is claimed in terms of these three, so it can't matter how the sweeps were split.
  claim @survey.register() == (old @survey).register()
  claim @survey.all_sweeps() == (old @survey).all_sweeps() + sweeps
  claim every row: Int { @survey.tags_of(row) == (old @survey).tags_of(row) }
  claim @findings.map(finding => finding.asset) == @survey.register()
  claim every row, finding in @findings {
    follows_the_table(finding, (old @survey).tags_of(row), (old @survey).all_sweeps() + sweeps)
  }

  claim identical(@tally, old @tally) and Actions.attempt never called

  // It reports just the assets whose status differs, once each, in the register's order.
  claim are_the_changes(result, old @findings, @findings)
  claim are_in_order(result, @survey.register())

  // The harm: an asset that has turned up is never chased again because of a later sweep.
  claim every row, finding in old @findings {
    if finding.status is :found | :misplaced { @findings[row].status is :found | :misplaced }
  }

  stale = @survey.add_sweeps(sweeps, @findings)
  update_statuses(@survey, stale, edit @findings, edit @missing)
}

// Gives the asset that has `tag` a new one, and returns its change of status, if there is one.
// It keeps its earlier tags, and every read of any of them counts for it, whenever it was made.
// Giving it one of those undoes its retags since then. It runs no action, and forgets none.
pub fn Reconciliation.retag(edit self, tag: Str, new_tag: Str) -> Change?
    fails NoSuchAsset | TagInUse uses nothing {
  // It's refused just for these two reasons, in this order, and names the tag at fault.
  spec register = (old @survey).register()
  claim (fails NoSuchAsset { .. }) == not is_registered(tag, register)
  claim (fails TagInUse { .. })
    == (is_registered(tag, register) and (old @survey).is_taken(new_tag, tag))
  claim if fails NoSuchAsset { tag: named } { named == tag }
  claim if fails TagInUse { tag: named } { named == new_tag }
  claim if fails or new_tag == tag { identical(self, old self) }

  claim identical(@tally, old @tally) and Actions.attempt never called
  claim @survey.all_sweeps() == (old @survey).all_sweeps()
  claim @findings.size == (old @findings).size

  // No other asset is touched.
  claim every row, finding in old @findings {
    if finding.asset.tag != tag {
      @findings[row] == finding and @survey.tags_of(row) == (old @survey).tags_of(row)
    }
  }

  // This one changes only its tag and its status, and is reported just if the status differs.
  claim if succeeds {
    every row, finding in old @findings {
      if finding.asset.tag == tag {
        Finding { asset, status } = @findings[row]
        asset == Asset { ..finding.asset, tag: new_tag }
          and (result is none) == (status == finding.status)
          and if result is some(change) {
            change == Change { asset, old_status: finding.status, new_status: status }
          }
      }
    }
  }

  // It gains the new tag or goes back to it, and its status goes by the tags that it then has.
  claim if succeeds {
    every row, finding in old @findings {
      if finding.asset.tag == tag {
        @survey.tags_of(row) == after_retag((old @survey).tags_of(row), new_tag)
          and follows_the_table(@findings[row], @survey.tags_of(row), @survey.all_sweeps())
      }
    }
  }

  // The harm: short of an undo, nobody is chased for an asset that a sweep read.
  claim every row, finding in @findings {
    if was_read((old @survey).tags_of(row), (old @survey).all_sweeps())
        and not (old @survey).tags_of(row).has(new_tag) {
      was_read(@survey.tags_of(row), @survey.all_sweeps()) and finding.status != :missing
    }
  }

  row = @survey.retag(tag, new_tag)
  @findings[row].asset.tag = new_tag
  update_status(@survey, row, edit @findings, edit @missing)
}

// Returns the assets that have this status, in the register's order.
pub fn Reconciliation.assets(self, status: Status) -> List<Asset> {
  claim every asset: Asset {
    result.has(asset) == @findings.has(Finding { asset, status })
  }

  claim result == in_order_with(@findings, status)

  @findings.filter(finding => finding.status == status).map(finding => finding.asset)
}

// What `assets` has to return. It's kept apart from that, so that one slip can't change both.
spec fn in_order_with(findings: [Finding], status: Status) -> [Asset] {
  findings.filter(finding => finding.status == status).map(finding => finding.asset)
}

// Returns the sweeps that read any tag of the asset whose present tag this is, once each, in the
// order they were given. Their rooms are where to look for one that's misplaced.
pub fn Reconciliation.sweeps_that_read(self, tag: Str) -> List<read Sweep> {
  claim every sweep: Sweep { result.has(sweep) == @survey.is_reader(sweep, tag) }

  @survey.sweeps_that_read(tag)
}

// Returns the tags that were read but belong to no asset, once each, in the order first read.
pub fn Reconciliation.unknown_tags(self) -> List<Text> {
  claim every tag: Text {
    result.has(tag) == (was_read([tag], @survey.all_sweeps()) and not @survey.knows(tag))
  }

  claim result.all_distinct(tag => tag)

  @survey.unknown_tags()
}

// Returns each room that's the recorded room of a missing or unchecked asset, with those assets.
// The room with the most comes first. Ties go to the one that the register names first, in any row.
pub fn Reconciliation.rooms_to_walk(self) -> List<RoomToWalk> {
  claim walks.are_the_rooms_to_walk(result, @findings)

  walks.rooms_to_walk(@findings)
}

// Fires the actions that `set_up` adds, for each asset that's missing now, in the register's order.
// Each name is tried at most once for an asset, so an action that failed isn't tried again, even by
// another call. If the task is canceled or passes its deadline, those that haven't started wait for
// a later call.
pub fn Reconciliation.fire(edit self, set_up: scope fn(edit Actions))
    fails Unfinished | DuplicateAction uses tasks {
  // It fails exactly when something is left undone. Its other claims are below Reconciliation.
  claim succeeds == @has_finished(:action)
  claim @is_done(:action) or (fails and was_refused_or_canceled())
  claim if fails Unfinished { waiting, .. } { waiting == @number_waiting(:action) }

  // The harm: no ticket is opened for an asset that isn't missing.
  claim before Actions.attempt(_, _, row, _, findings) {
    row < findings.size
      and (old @findings).has(Finding { asset: findings[row].asset, status: :missing })
  }

  // Actions are stored as later functions, which can only be made and called inside a scope.
  // `runs.keeping` opens one, so they last for just this call.
  runs.keeping(() => {
    var stored = Actions.new()
    set_up(edit stored)
    @run(:action, stored)
  })
}

// Undoes what was fired for the assets that are no longer missing, in the register's order. Each
// withdrawal that `set_up` adds is tried once for each of them that the action of its name was
// tried for, even if that failed. Failures, cancels and deadlines are handled as they are by
// `fire`.
pub fn Reconciliation.withdraw(edit self, set_up: scope fn(edit Withdrawals))
    fails Unfinished | DuplicateAction uses tasks {
  // It fails exactly when something is left undone. Its other claims are below Reconciliation.
  claim succeeds == @has_finished(:withdrawal)
  claim @is_done(:withdrawal) or (fails and was_refused_or_canceled())
  claim if fails Unfinished { waiting, .. } { waiting == @number_waiting(:withdrawal) }

  // The harm: nobody is told to stop looking for an asset that no sweep read, or that they were
  // never asked to look for.
  claim before Actions.attempt(_, name, row, _, findings) {
    row < findings.size
      and findings[row].status is :found | :misplaced
      and was_read((old @survey).tags_of(row), (old @survey).all_sweeps())
      and (old @tally).has(:action, name, row)
  }

  // Withdrawals are later functions too, so they need a scope as `fire`'s actions do.
  runs.keeping(() => {
    var stored = Withdrawals.new()
    set_up(edit stored)
    @run(:withdrawal, stored.actions)
  })
}
