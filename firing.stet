// The loop that `fire` and `withdraw` share, and the terms that their claims are written in. It's a
// part, and not a module, since it reads a Reconciliation's private fields.

part of assetsweep

// Tries what's due, and fails if that leaves anything undone.
fn Reconciliation.run(edit self, kind: Kind, stored: Actions) fails Unfinished | DuplicateAction {
  names = stored.names()
  if first_repeat(names) is some(name) { fail DuplicateAction { name } }

  failures = @attempt_due(kind, stored, names)
  waiting = @tally.waiting(kind, names, @missing)
  prove given_names() == names and are_distinct(given_names()) and failures == failures_so_far()
  prove every row: Int {
    waiting.has(row) == any name in names { @is_due(kind, name, row) }
  }

  prove number_below(waiting, @findings.size) == @number_waiting(kind) by {
    count_same(
      range_list(0, @findings.size),
      row => waiting.has(row),
      row => any name in given_names() { @is_due(kind, name, row) },
    )
  }

  prove waiting.is_empty() == @is_done(kind)
  if not waiting.is_empty() or not failures.is_empty() {
    fail Unfinished { failures, waiting: count_below(waiting, @findings.size) }
  }
}

// Makes attempts until none is left or the task is canceled, and returns their failures.
fn Reconciliation.attempt_due(
  edit self,
  kind: Kind,
  stored: Actions,
  names: [Text],
) -> List<ActionFailure> {
  proved require stored.are_named(names) and are_distinct(names)

  // This is why a first try for a row is also a first try for its tag.
  prove has_distinct_tags(@survey.register())

  waiting = @tally.waiting(kind, names, @missing)
  var failures = List<ActionFailure>(), next = 0
  while waiting.first_from(next) is some(row) {
    invariant failures == failures_so_far() and should_stop never returned true
    invariant (old self).has_reached(kind, names, next, 0)
    invariant adds_the_attempts(kind, old @tally, @tally)

    for position, name in names {
      invariant failures == failures_so_far() and should_stop never returned true
      invariant (old self).has_reached(kind, names, row, position)
      invariant adds_the_attempts(kind, old @tally, @tally)

      if not @tally.is_due(kind, name, row, @missing) { continue }
      if should_stop() { return failures }

      // It's recorded first, so that nothing an action does can lead to a second attempt.
      @tally.record(kind, name, row)
      if stored.attempt(name, row, position, @findings) is some(failure) { failures.push(failure) }
    }

    next = row + 1
  }

  prove every row in 0..@findings.size {
    every name in names {
      if (old self).is_due(kind, name, row) {
        waiting.has(row) and Actions.attempt(_, name, row) called
      }
    }
  }

  prove every row in 0..@findings.size {
    every name in names { not @is_due(kind, name, row) }
  }

  failures
}

// A canceled task's waits all fail, so going on would use up every action that's left for nothing.
// It yields since another task's cancel only arrives at a wait, and the actions may never wait.
fn should_stop() -> Bool { not tasks.yield_now() }

// What an attempt counts as, for an asset with this status.
spec fn kind_for(status: Status) -> Kind {
  if status == :missing { :action } else { :withdrawal }
}

// The rule as the user knows it, by status. It's kept apart from the Tally's, which the code uses.
spec fn Reconciliation.is_due(self, kind: Kind, name: Text, row: Int) -> Bool {
  0 <= row < @findings.size and not @tally.has(kind, name, row) and match kind {
    :action => @findings[row].status == :missing
    :withdrawal => @findings[row].status != :missing and @tally.has(:action, name, row)
  }
}

spec fn Reconciliation.records_the_attempts(self, earlier: Reconciliation) -> Bool {
  every kind: Kind {
    every name: Text {
      every row, finding in earlier.findings {
        @tally.has(kind, name, row)
          == (earlier.tally.has(kind, name, row)
            or (kind == kind_for(finding.status) and Actions.attempt(_, name, row) called))
      }
    }
  }
}

// The names of this call's actions or withdrawals, in the order that it added them.
spec fn given_names() -> [Text] { Actions.names.calls.flat_map(call => call.result else []) }

// The failures of this call's attempts, in order.
spec fn failures_so_far() -> [ActionFailure] {
  Actions.attempt.calls.filter_map(call => call.result else none)
}

// Whether this call was accepted, and has tried all that was due with no failure.
spec fn Reconciliation.has_finished(self, kind: Kind) -> Bool {
  are_distinct(given_names()) and @is_done(kind) and failures_so_far().is_empty()
}

// These are the only reasons for which a call may leave an asset waiting.
spec fn was_refused_or_canceled() -> Bool {
  not are_distinct(given_names()) or should_stop returned true
}

// Whether none of this call's names is still due for any asset.
spec fn Reconciliation.is_done(self, kind: Kind) -> Bool {
  every row in 0..@findings.size {
    every name in given_names() { not @is_due(kind, name, row) }
  }
}

// How many assets still have one of this call's names due.
spec fn Reconciliation.number_waiting(self, kind: Kind) -> Int {
  range_list(0, @findings.size).count(row => any name in given_names() { @is_due(kind, name, row) })
}

// Whether this is one of this call's names, and each that was due before it has been tried.
spec fn Reconciliation.is_next(self, kind: Kind, name: Text, row: Size, position: Size) -> Bool {
  given_names().get(position) == name and every at in 0..@findings.size {
    every i, other in given_names() {
      if @is_due(kind, other, at) and (at < row or (at == row and i < position)) {
        Actions.attempt(_, other, at) called
      }
    }
  }
}

// Whether this name is untried for this row's tag, both before this call and in it so far.
spec fn Reconciliation.is_first_try(self, kind: Kind, name: Text, row: Size) -> Bool {
  row < @findings.size and every other, finding in @findings {
    if finding.asset.tag == @findings[row].asset.tag {
      not @tally.has(kind, name, other) and Actions.attempt(_, name, other) never called
    }
  }
}

// Whether the attempts so far are just those that were due, up to this row and position.
spec fn Reconciliation.has_reached(
  self,
  kind: Kind,
  names: [Text],
  row: Int,
  position: Int,
) -> Bool {
  every name: Text {
    every at: Size {
      (Actions.attempt(_, name, at) called)
        == (@is_due(kind, name, at)
          and ((at < row and names.has(name)) or (at == row and names[..position].has(name))))
    }
  }
}

spec fn adds_the_attempts(kind: Kind, earlier: Tally, later: Tally) -> Bool {
  every any_kind: Kind {
    every name: Text {
      every row: Int {
        later.has(any_kind, name, row)
          == (earlier.has(any_kind, name, row)
            or (any_kind == kind
              and 0 <= row <= Size.largest()
              and Actions.attempt(_, name, row) called))
      }
    }
  }
}
