// Actions and withdrawals that note each attempt in a journal. They do that before any wait, so an
// attempt that's made after a cancel shows up too.

import assetsweep { DuplicateAction, Reconciliation, Unfinished }
import tasks

pub shared type Journal { pub entries: List<Text> = [] }

pub fn Journal.note(edit self, entry: Str) { @entries.push(entry) }
pub fn Journal.all(self) -> List<Text> { @entries }

// Returns what's been tried since the journal was last drained.
pub fn Journal.drain(edit self) -> List<Text> { replace(edit @entries, []) }

pub shared port Attempts = Journal { note, all, drain }

// An attempt that stalls waits until its task is canceled, and then fails.
pub type Behavior = works | breaks | stalls

pub data Problem { reason: Text }

pub Problem is Shown {
  fn text(self) -> Text { @reason }
}

// If it fails, the reason is the behavior's name.
pub fn attempt(entry: Str, behavior: Behavior) {
  Attempts.note(entry)
  match behavior {
    :works => {}
    :breaks => fail Problem { reason: "breaks" }
    :stalls => if tasks.sleep(1h) is not :woke { fail Problem { reason: "stalls" } }
  }
}

pub const both: List<Text> = ["ticket", "notice"]

pub fn numbered_names(count: Size) -> List<Text> { List.filled_by(count, i => "a{i}") }

// Fires an action for each name, and drains the journal unless that fails. The entries are like
// "ticket scope". An attempt works unless `stalls` or `breaks` has its entry or its name, and one
// that stalls is cut off by a deadline.
pub fn fire(
  edit reconciliation: Reconciliation,
  names: List<Text> = ["ticket"],
  stalls: List<Text> = [],
  breaks: List<Text> = [],
) -> List<Text> {
  tasks.limit_waits(time_limit(stalls), () => reconciliation.fire(actions => {
    for name in names {
      actions.add(name, asset => attempt_as_listed(name, "{name} {asset.tag}", stalls, breaks))
    }
  }))

  Attempts.drain()
}

// It's like `fire`, with entries like "undo ticket scope found".
pub fn withdraw(
  edit reconciliation: Reconciliation,
  names: List<Text> = ["ticket"],
  stalls: List<Text> = [],
  breaks: List<Text> = [],
) -> List<Text> {
  tasks.limit_waits(time_limit(stalls), () => reconciliation.withdraw(withdrawals => {
    for name in names {
      withdrawals.add(name, (asset, status) => {
        attempt_as_listed(name, "undo {name} {asset.tag} {status.name}", stalls, breaks)
      })
    }
  }))

  Attempts.drain()
}

fn time_limit(stalls: [Text]) -> Duration {
  if stalls.is_empty() { forever } else { 10m }
}

fn attempt_as_listed(name: Str, entry: Str, stalls: [Text], breaks: [Text]) {
  if stalls.has(name) or stalls.has(entry) {
    attempt(entry, :stalls)
  } else if breaks.has(name) or breaks.has(entry) {
    attempt(entry, :breaks)
  } else {
    attempt(entry, :works)
  }
}

// How a call of `fire` or `withdraw` ended.
pub type Outcome = succeeded | unfinished(Unfinished) | refused(Text)

pub fn outcome_of(call: fn() fails Unfinished | DuplicateAction) -> Outcome {
  call() catch problem {
    return match problem {
      Unfinished(unfinished) => :unfinished(unfinished)
      DuplicateAction(duplicate) => :refused(duplicate.name)
    }
  }

  :succeeded
}

pub type Cause = deadline | other_task

// Makes a call, and cancels it once this long has passed.
pub fn cut_off(
  cause: Cause,
  time: Duration,
  call: fn() fails Unfinished | DuplicateAction,
) -> Outcome {
  match cause {
    :deadline => tasks.limit_waits(time, () => outcome_of(call))
    :other_task => tasks.cancel_when(() => outcome_of(call), () => _ = tasks.sleep(time))
  }
}
