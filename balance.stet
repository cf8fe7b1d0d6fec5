// Decides how finely to cut the heavy keys. Small tiles pack evenly but need more copies, and
// copies add to the load, so it tries a series of limits on a tile's load and keeps the best.

import ./counts { Tally }
import ./placement { Cut, Placement, place }
import ./routing { WorkerCount }
import ./tiling { choose_shape, copy_count }
import ./work { CopyCost, load }

// The search ends once a tile's limit is this small a part of a worker's load.
const finest_part = 64

// The heavy keys, and the loads that the other keys have already put on the workers.
type Job { heavy: [Tally], hashed_loads: [Int], workers: WorkerCount, copy_cost: CopyCost }

pub fn balance(heavy: [Tally], hashed_loads: [Int], copy_cost: CopyCost) -> Placement {
  require hashed_loads.size >= 1

  job = Job { heavy, hashed_loads, workers: hashed_loads.size, copy_cost }
  even_limit = job.even_limit()

  // Tiles somewhat over the average load can be the best there is, if there are few workers.
  var limit = even_limit + min(even_limit / 2, Int.max_value() - even_limit)
  var cuts = job.cut(limit)
  var best = place(cuts, hashed_loads, copy_cost)
  while limit > even_limit / finest_part and not job.is_good_enough(best, cuts) {
    decreases limit

    limit -= limit.ceil_div(16)
    finer = job.cut(limit)
    if finer == cuts { continue }

    cuts = finer
    placement = place(cuts, hashed_loads, copy_cost)
    if placement.peak_load < best.peak_load { best = placement }
  }

  best
}

fn Job.cut(self, limit: Int) -> List<Cut> {
  @heavy.map(records => {
    Cut { records, shape: choose_shape(records, limit, @workers, @copy_cost) }
  })
}

// Returns the workers' average load, including the copies that these cuts need.
fn Job.average_load(self, cuts: [Cut]) -> Int {
  var total = i128(@hashed_loads.sum())
  for cut in cuts {
    total += load(cut.records, @copy_cost)
    total += copy_count(cut.shape, cut.records) * (i128(@copy_cost) + 1)
  }

  Int(total / @workers)
}

// Returns, to within about 1%, the limit that equals the average load that it leads to. If copying
// is dear, that's far above an even share of the uncut work.
fn Job.even_limit(self) -> Int {
  var low = @average_load(@cut(Int.max_value())), high = @average_load(@cut(low))
  while high - low > max(low / 100, 1) {
    decreases high - low

    middle = low + (high - low) / 2
    if @average_load(@cut(middle)) > middle { low = middle } else { high = middle }
  }

  high
}

// Finer cuts only raise the average, and can't help a worker that's busy with hashed keys. Within
// 1% of those floors, more copying isn't worth it.
fn Job.is_good_enough(self, best: Placement, cuts: [Cut]) -> Bool {
  floor = max(@average_load(cuts), @hashed_loads.max() else 0)
  best.peak_load - floor <= floor / 100
}
