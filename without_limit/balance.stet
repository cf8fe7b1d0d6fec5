// Decides how finely to cut the heavy keys for the plan without a limit, where only the load
// matters. fresh.stet says why a plan with a limit is made another way.
//
// Small tiles pack evenly but need more copies, and copies add to the load. This first tries a
// series of caps on a tile's load, which cut all keys of one size alike. Then it tries to beat the
// best of those by cutting only the keys that are left over.

import ../counts { Count, Tally }
import ../routing { WorkerCount }
import ../tiling { choose_shape, copy_count }
import ../tolerance { is_close, least_worthwhile_gain }
import ../work { CopyCost, load }
import ./placement { Cut, Placement, place, place_within }

// The search ends once the cap on a tile's load is this small a part of a worker's load.
const finest_part = 64

// The heavy keys, and the loads that the other keys have already put on the workers.
type Job { heavy: [Tally], hashed_loads: [Int], workers: WorkerCount, copy_cost: CopyCost }

pub fn balance(heavy: [Tally], hashed_loads: [Int], copy_cost: CopyCost) -> Placement {
  require hashed_loads.size >= 1

  job = Job { heavy, hashed_loads, workers: hashed_loads.size, copy_cost }
  job.cut_leftovers(job.cut_evenly())
}

// Returns the best placement that has one cap for every key's tiles.
fn Job.cut_evenly(self) -> Placement {
  even_cap = @even_cap()

  // Tiles somewhat over the average load can be the best there is, if there are few workers.
  var tile_cap = even_cap + min(even_cap / 2, Int.max_value() - even_cap)
  var cuts = @cut(tile_cap)
  var best = place(cuts, @hashed_loads, @copy_cost)
  while tile_cap > even_cap / finest_part and not @is_good_enough(best, cuts) {
    decreases tile_cap

    tile_cap -= tile_cap.ceil_div(16)
    finer = @cut(tile_cap)
    if finer == cuts { continue }

    cuts = finer
    placement = place(cuts, @hashed_loads, @copy_cost)
    if placement.peak_load < best.peak_load { best = placement }
  }

  best
}

// Returns `even`, unless cutting only the keys that are left over gives a lower peak. It searches
// for the lowest ceiling that the keys fit within.
//
// Keys that are alike fit within any ceiling from the peak of NOTES.md's plain plan up, since one
// that's left over never takes more workers than that plan's group. So the search ends within 1% of
// that peak, or below it.
fn Job.cut_leftovers(self, take even: Placement) -> Placement {
  claim result.peak_load <= old even.peak_load

  var best = even, floor = @floor(@cut(Int.max_value()))

  // Most joins have little to gain, and a try can be slow. So the first aims to gain just 1%, and
  // each aims for twice as much as the last, but for no more than half of what might be left.
  var gain = least_worthwhile_gain(best.peak_load)
  while not is_close(best.peak_load, floor) {
    invariant gain >= 1 and floor >= 0 and best.peak_load <= old even.peak_load
    decreases best.peak_load - floor

    gain = min(gain, (best.peak_load - floor).ceil_div(2))
    ceiling = best.peak_load - gain
    match place_within(ceiling, @heavy, @hashed_loads, @copy_cost) {
      some(placement) => best = placement
      none => floor = ceiling + 1
    }

    gain *= 2
  }

  best
}

fn Job.cut(self, tile_cap: Int) -> List<Cut> {
  @heavy.map(records => {
    Cut { records, shape: choose_shape(records, tile_cap, @workers, @copy_cost) }
  })
}

// Returns the workers' average load, including the copies that these cuts need.
fn Job.average_load(self, cuts: [Cut]) -> Int {
  var total = i128(@hashed_loads.sum())
  for cut in cuts {
    total += load(cut.records, @copy_cost)
    total += copy_count(cut.shape, cut.records) * (i128(@copy_cost) + 1)
  }

  Int(total / @workers)
}

// Returns, to within about 1%, the cap that equals the average load that it leads to. If copying
// is dear, that's far above an even share of the uncut work.
fn Job.even_cap(self) -> Int {
  var low = @average_load(@cut(Int.max_value())), high = @average_load(@cut(low))
  while high - low > max(low / 100, 1) {
    decreases high - low

    middle = low + (high - low) / 2
    if @average_load(@cut(middle)) > middle { low = middle } else { high = middle }
  }

  high
}

// Returns a peak that neither these cuts nor finer ones can beat. Finer cuts only raise the
// average, and can't help a worker that's busy with hashed keys.
fn Job.floor(self, cuts: [Cut]) -> Count { max(@average_load(cuts), @hashed_loads.max() else 0) }

fn Job.is_good_enough(self, best: Placement, cuts: [Cut]) -> Bool {
  is_close(best.peak_load, @floor(cuts))
}
