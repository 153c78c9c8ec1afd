// Reconciles an asset register with the tags that overlapping audit sweeps read.

pub module

import ./survey { Survey }

pub type Asset = survey.Asset
pub type Sweep = survey.Sweep
pub type Status = survey.Status
pub type Finding = survey.Finding
pub type DuplicateTag = survey.DuplicateTag

pub type Reconciliation {
  // One for each asset, in the register's order.
  pub readonly findings: List<Finding>,
}

// Merges all of an audit's sweeps. Tags and rooms are compared exactly as they're spelled.
pub fn reconcile(register: [Asset], sweeps: [Sweep]) -> Reconciliation fails DuplicateTag {
  Reconciliation { findings: Survey.new(register, sweeps).findings() }
}

// Returns the assets that have this status, in the register's order.
pub fn Reconciliation.assets(self, status: Status) -> List<Asset> {
  @findings.filter(finding => finding.status == status).map(finding => finding.asset)
}
