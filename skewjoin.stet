// Plans how two keyed collections are divided among workers for a join.

pub module

import ./counts
import ./forecast
import ./grid
import ./routing

pub type WorkerCount = routing.WorkerCount

pub type Count = counts.Count

pub type Side = counts.Side
pub type Tally = counts.Tally
pub type Counts = counts.Counts
pub type CountError = counts.CountError
pub type Grid = grid.Grid
pub type Routing = routing.Routing
pub type Forecast = forecast.Forecast
pub type Assignment = forecast.Assignment
