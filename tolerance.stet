// Says when a search is close enough to stop, with or without a limit.

// Within 1% of a floor, more copying isn't worth it.
pub fn is_close(peak: Int, floor: Int) -> Bool { peak - floor <= floor / 100 }
