// Reconciles an asset register with the tags that overlapping audit sweeps read.

pub module

import ./survey

pub type Asset = survey.Asset
pub type DuplicateTag = survey.DuplicateTag
