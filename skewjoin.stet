// Plans how two keyed collections are divided among workers for a join.

pub module

import ./counts
import ./forecast
import ./grid
import ./planner
import ./routing

pub type WorkerCount = routing.WorkerCount

pub type Count = counts.Count

pub type Side = counts.Side
pub type Tally = counts.Tally
pub type Counts = counts.Counts
pub type CountError = counts.CountError
pub type Grid = grid.Grid
pub type Routing = routing.Routing
pub type Forecast = forecast.Forecast
pub type Assignment = forecast.Assignment
pub type Plan = planner.Plan
pub type PlanError = planner.PlanError

// Plans a join of the counted records on `workers` workers.
//
// Load is measured in pairs. A worker's load is 1 for each pair that it finds, and 1 + `copy_cost`
// for each record that's sent to it. A key is heavy if its own load, uncut, is `heavy_threshold` or
// more. The default is 1/64 of an even share of the whole join. `seed` changes the hash.
pub fn plan(
  key_counts: Counts,
  workers: Int,
  copy_cost: Int,
  heavy_threshold: Int? = none,
  seed: u64 = 0,
) -> Plan fails PlanError {
  planner.plan(key_counts, workers, copy_cost, heavy_threshold, seed)
}
