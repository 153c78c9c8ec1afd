// Reconciles an asset register with the tags that overlapping audit sweeps read.

pub module

import ./survey { Survey }

pub type Asset = survey.Asset
pub type Sweep = survey.Sweep
pub type Status = survey.Status
pub type Finding = survey.Finding
pub type DuplicateTag = survey.DuplicateTag

pub type Reconciliation {
  // One for each asset, in the register's order.
  pub readonly findings: List<Finding>,
  survey: Survey,
}

// Merges all of an audit's sweeps. Tags and rooms are compared exactly as they're spelled.
pub fn reconcile(register: [Asset], sweeps: [Sweep]) -> Reconciliation fails DuplicateTag {
  merged = Survey.new(register, sweeps)
  Reconciliation { findings: merged.findings(), survey: merged }
}

// Returns the assets that have this status, in the register's order.
pub fn Reconciliation.assets(self, status: Status) -> List<Asset> {
  @findings.filter(finding => finding.status == status).map(finding => finding.asset)
}

// Returns the sweeps that read a registered asset's tag, in the order they were given. Their rooms
// are where to look for one that's misplaced.
pub fn Reconciliation.sweeps_that_read(self, tag: Str) -> List<read Sweep> {
  @survey.sweeps_that_read(tag)
}

// Returns the tags that were read but aren't in the register, once each, in the order first read.
pub fn Reconciliation.unknown_tags(self) -> List<Text> { @survey.unknown_tags() }
