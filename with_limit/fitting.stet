// Searches for the budgets that the heavy keys can be packed within, for a plan with a limit on
// each worker's records. fresh.stet says why the plan without a limit is made another way.
//
// Keys that are alike fit within any budget from the peak and the need of NOTES.md's plain plan up,
// since with the fewest tiles, one that's left over never takes more workers than that plan's
// group. So each search ends within 1% of that plan's figure, or below it.

import ../need { Usage }
import ../tolerance { is_close }
import ./packing { Packer, Packing }

// Returns the packing with the lowest need that's found, whatever its load. Returns none unless
// that's below `to_beat`.
pub fn tightest(packer: Packer, to_beat: Int) -> Packing? {
  floor = packer.floor.need
  var best: Packing? = none
  search(floor, floor, to_beat, need => {
    packing = try packer.pack(Usage { load: Int.max_value(), need })
    reached = packing.peak().need
    best = packing
    reached
  })

  best
}

// Returns the packing with the lowest peak load that's found within the limit, trying `guess`
// first. Returns none unless that's below `to_beat`.
pub fn fastest(packer: Packer, limit: Int, guess: Int, to_beat: Int) -> Packing? {
  var best: Packing? = none
  search(packer.floor.load, guess, to_beat, load => {
    packing = try packer.pack(Usage { load, need: limit })
    reached = packing.peak().load
    best = packing
    reached
  })

  best
}

// Looks for the lowest bound that `attempt` can meet, to within 1%. If it meets one, it returns the
// figure that it reached.
//
// The search works upward in growing steps. A loose bound lets keys stay in tiles that pack badly,
// so it can fail where a tight one succeeds, and halving from the top would then miss the best.
fn search(lowest: Int, guess: Int, to_beat: Int, attempt: fn(Int) -> Int?) {
  var floor = lowest, best = to_beat, start = max(guess, lowest), step = start / 100
  while not is_close(best, floor) {
    middle = floor + (best - floor) / 2
    bound = if step < middle - start { start + step } else { middle }
    match attempt(bound) {
      some(reached) => best = reached
      none => {
        floor = bound + 1
        start = floor
        step = min(step, best / 2) * 2 + 1
      }
    }
  }
}
