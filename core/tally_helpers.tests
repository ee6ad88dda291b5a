// Builds tallies, and learns from them, for the tests of core/'s modules.

import random
import ./cohorts { Cohorts }
import ./lone_group { learn }
import ./prior { Prior }
import ./scale { Scale }
import ./tally { Tally }

// A tally with these counts for the ratings from `worst` up.
pub fn tally_of(counts: [Int], worst: Int = 1) -> Tally {
  var tally = Tally.new(Scale { worst, best: worst + counts.size - 1 })
  for steps, count in counts { tally.adjust(worst + steps, count) }
  tally
}

// Random votes from 0 to `best`, whose true average is `quality * best`.
pub fn drawn_tally(edit rng: random.Rng, votes: Int, quality: F64, best: Int) -> Tally {
  var tally = Tally.new(Scale { worst: 0, best })
  for _ in 0..votes {
    var rating = 0
    for _ in 0..best {
      if rng.chance(quality) { rating += 1 }
    }

    tally.adjust(rating, 1)
  }

  tally
}

pub fn learned_from(tallies: [Tally]) -> Prior {
  var cohorts = Cohorts.new()
  for tally in tallies { cohorts.adjust(tally, 1) }
  learn(cohorts.in_order(), tallies[0].scale)
}
