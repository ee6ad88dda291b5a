// Helpers that the other tests share.

import ./scale { Scale }
import ./tally { Tally }

// A tally with these counts for the ratings from `worst` up.
pub fn tally_of(counts: [Int], worst: Int = 1) -> Tally {
  var tally = Tally.new(Scale { worst, best: worst + counts.size - 1 })
  for steps, count in counts { tally.adjust(worst + steps, count) }
  tally
}
