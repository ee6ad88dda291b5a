// Finds the weight that fits some votes best.

import ./score { max_weight }

// The weight that's assumed where the votes can't tell, as in a group of one item. It's a weak
// guess, which is taken to be off by a factor of e² either way.
pub const default_weight = 10.0
const log_weight_deviation = 2.0

// The search starts with two weights for each power of ten. With one for each, it can miss a dip
// that's next to another.
const first_stride = 10.0.sqrt()

// `max_weight` is ten to this power.
const highest_power = 15

// How often the search halves its stride. Nine times finds the weight to about 0.1%.
const refinements = 9

// A misfit is minus twice the log of how likely a weight is, give or take a constant.
pub data Candidate { weight: F64, misfit: F64 }

// A weight's misfit before any votes are seen.
pub fn surprise(weight: F64) -> F64 {
  ((weight / default_weight).ln() / log_weight_deviation).powi(2)
}

// The likeliest weight from 10 to the `lowest_power` up to `max_weight`.
//
// The misfit can have more than one dip, and the deepest may be a narrow one between two of the
// first tries. So the search narrows in on every try that fits no worse than its neighbors.
pub fn likeliest(misfit: fn(F64) -> F64, lowest_power: Int = 0) -> Candidate {
  lowest = 10.0.powi(lowest_power)
  tries = List.filled_by(2 * (highest_power - lowest_power) + 1, at => {
    candidate(lowest * first_stride.powi(at), misfit)
  })

  var best = copy tries[0]
  for at, start in tries {
    nearby = tries[max(at - 1, 0)..min(at + 2, tries.size)]
    if nearby.any(other => other.misfit < start.misfit) { continue }
    best.consider(bottom_of_dip(start, lowest, misfit))
  }

  best
}

// The best weight that's allowed, within a first stride of `start`.
fn bottom_of_dip(start: Candidate, lowest: F64, misfit: fn(F64) -> F64) -> Candidate {
  var best = start, stride = first_stride
  for _ in 0..refinements {
    stride = stride.sqrt()
    for weight in [best.weight / stride, best.weight * stride] {
      if lowest <= weight <= F64(max_weight) { best.consider(candidate(weight, misfit)) }
    }
  }

  best
}

fn candidate(weight: F64, misfit: fn(F64) -> F64) -> Candidate {
  Candidate { weight, misfit: misfit(weight) }
}

// Switches to another weight if it fits better.
fn Candidate.consider(edit self, other: Candidate) {
  if other.misfit < @misfit { self = other }
}
