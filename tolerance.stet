// Says when a search is close enough to stop, with or without a limit.

import ./counts { Count }

// Within 1% of a floor, more copying isn't worth it.
pub fn is_close(peak: Int, floor: Int) -> Bool { peak - floor <= floor / 100 }

// Returns the least gain that's worth a try, because the peak isn't close to what it would become.
// The 1% is of that lower figure, so it's one part in 101 of the peak.
pub fn least_worthwhile_gain(peak: Count) -> Int {
  claim not is_close(peak, peak - result) and is_close(peak, peak - result + 1)

  peak / 101 + 1
}
