// Plans how two keyed collections are divided among workers for a join.

pub module

import ./counts

pub type Count = counts.Count

pub type Side = counts.Side
pub type Tally = counts.Tally
pub type Counts = counts.Counts
pub type CountError = counts.CountError
