// Brings a reconciliation's findings, and its set of missing rows, up to date with its survey.
// These functions take the fields one by one, since a Reconciliation's claims don't hold until
// they're done.

import bitset { BitSet }
import ./survey { Asset, Finding, Status, Survey, Sweep, has_distinct_tags, is_right }

// An asset whose status was changed by adding sweeps, or by a retag.
pub data Change { asset: Asset, old_status: Status, new_status: Status }

pub spec fn is_missing(row: Int, findings: [Finding]) -> Bool {
  0 <= row < findings.size and findings[row].status == :missing
}

pub fn missing_rows(findings: [Finding]) -> BitSet {
  claim every row: Int { result.has(row) == is_missing(row, findings) }

  var rows = BitSet.new()
  for row, finding in findings {
    if finding.status == :missing { rows.add(row) }
  }

  rows
}

// Gives a row the status that the survey has for it, and returns the change if there is one.
pub fn update_status(
  survey: Survey,
  row: Size,
  edit findings: List<Finding>,
  edit missing: BitSet,
) -> Change? {
  proved require row < findings.size and findings.size == survey.register().size
  proved require findings[row].asset == survey.register()[row]

  // These claims keep an importer's proof short, which test/importer.sh explains and checks.
  claim findings.size == old findings.size
  claim is_right(findings[row], survey.tags_of(row), survey.all_sweeps())
  claim every other, finding in old findings {
    findings[other].asset == finding.asset and (other == row or findings[other] == finding)
  }

  old_status = findings[row].status
  new_status = survey.status_at(row)
  if new_status == old_status { return none }

  findings[row].status = new_status
  if new_status == :missing { missing.add(row) } else { missing.remove(row) }
  Change { asset: findings[row].asset, old_status, new_status }
}

// Updates the stale rows, which are all that can be wrong, and returns their changes in order.
pub fn update_statuses(
  survey: Survey,
  stale: BitSet,
  edit findings: List<Finding>,
  edit missing: BitSet,
) -> List<Change> {
  proved require findings.size == survey.register().size
  proved require every row: Int {
    if stale.has(row) { 0 <= row < findings.size }
  }

  proved require every row, finding in findings {
    finding.asset == survey.register()[row]
      and (stale.has(row) or is_right(finding, survey.tags_of(row), survey.all_sweeps()))
  }

  proved require every row: Int { missing.has(row) == is_missing(row, findings) }
  claim survey.agrees_with(findings)
  claim every row: Int { missing.has(row) == is_missing(row, findings) }
  claim are_the_changes(result, old findings, findings)
  claim are_in_order(result, survey.register())

  spec earlier = findings
  rows = stale.list()
  prove every j in 0..rows.size {
    every i in 0..j { rows[i] < rows[j] }
  }

  var changes = List<Change>()
  spec var changed = List<Size>()
  for at, row in rows {
    invariant every other, finding in findings {
      finding.asset == earlier[other].asset
        and if rows[..at].has(other) {
          is_right(finding, survey.tags_of(other), survey.all_sweeps())
        } else {
          finding.status == earlier[other].status
        }
    }

    invariant every other: Int { missing.has(other) == is_missing(other, findings) }
    invariant changed.size == changes.size and every i, other in changed {
      other < earlier.size
        and (at == rows.size or other < rows[at])
        and changes[i].asset == earlier[other].asset
        and changes[i].old_status == earlier[other].status
        and changes[i].new_status == findings[other].status
        and changes[i].old_status != changes[i].new_status
    }

    invariant every j in 0..changed.size {
      every i in 0..j { changed[i] < changed[j] }
    }

    invariant every other, finding in findings {
      finding.status == earlier[other].status or changed.has(other)
    }

    change = update_status(survey, row, edit findings, edit missing) else continue
    changes.push(change)
    spec changed = changed + [row]
  }

  // This step keeps an importer's proof short, which test/importer.sh explains and checks.
  proof keeps_the_order(changes, changed, survey.register())
  changes
}

// Whether these are just the assets whose status differs, each with its old and new status.
pub spec fn are_the_changes(changes: [Change], earlier: [Finding], later: [Finding]) -> Bool {
  are_real = every change in changes { is_a_change(change, earlier, later) }
  are_real and earlier.size == later.size and every row, finding in earlier {
    Finding { asset, status } = finding
    status == later[row].status
      or changes.has(Change { asset, old_status: status, new_status: later[row].status })
  }
}

spec fn is_a_change(change: Change, earlier: [Finding], later: [Finding]) -> Bool {
  change.old_status != change.new_status
    and earlier.has(Finding { asset: change.asset, status: change.old_status })
    and later.has(Finding { asset: change.asset, status: change.new_status })
}

pub spec fn are_in_order(changes: [Change], register: [Asset]) -> Bool {
  every j in 0..changes.size {
    every i in 0..j {
      every a, first in register {
        every b, second in register {
          if first == changes[i].asset and second == changes[j].asset { a < b }
        }
      }
    }
  }
}

proof fn keeps_the_order(changes: [Change], rows: [Size], register: [Asset]) {
  require has_distinct_tags(register) and rows.size == changes.size
  require every i, row in rows { row < register.size and changes[i].asset == register[row] }
  require every j in 0..rows.size {
    every i in 0..j { rows[i] < rows[j] }
  }

  claim are_in_order(changes, register)
}
