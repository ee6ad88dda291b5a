// What the plain models share: an item's votes, and how tiny samples are tempered.

// An item's votes, their average, and the sum of their squared distances from it. `strays` is the
// variance that it's given back, from what was cut.
pub data Sample { votes: F64, average: F64, scatter: F64, strays: F64 = 0.0 }

// A sample, the size that it's judged by, and how much it counts for.
pub data Entry { sample: Sample, size: F64, influence: F64 = 1.0 }

pub fn temper_alone(samples: [Sample], span: Int, fewest: Int = 3) -> List<Sample> {
  temper(samples.map(sample => Entry { sample, size: sample.votes }), span, fewest)
}

// The samples that a weight is chosen from, as NOTES.md describes them.
pub fn temper(entries: [Entry], span: Int, fewest: Int = 3) -> List<Sample> {
  all_votes = total(entries, entry => entry.sample.votes)
  var tempered = copy entries, excess = 0.0, cuts = List.filled(entries.size, (0.0, 0.0))
  for size in reverse 1..11 {
    tiny = tempered.filter(entry => entry.size == F64(size))
    larger = tempered.filter(entry => entry.size > F64(size))
    if larger.size < fewest { continue }

    level = total(larger, entry => votes_in([entry]) * entry.sample.average) / votes_in(larger)
    scatter = scatter_around(tiny, level)
    variance = scatter_around(larger, level) / votes_in(larger) + scatter / all_votes
    limit = variance * (votes_in(tiny) + (8.0 * votes_in(tiny)).sqrt())
    if scatter <= limit { continue }

    excess += scatter - limit
    for at, entry in entries {
      if entry.size != F64(size) { continue }
      cuts[at] = (level, 1.0 - limit / scatter)
      tempered[at].sample = cut(entry.sample, level, 1.0 - limit / scatter)
    }
  }

  lost = min(excess, 5.0 * F64(span * span))
  List.filled_by(entries.size, at => {
    (level, fraction) = cuts[at]
    sample =
      cut(entries[at].sample, level, if fraction > 0.0 { fraction * lost / excess } else { 0.0 })
    Sample { ..sample, strays: sample.strays + lost / all_votes }
  })
}

fn cut(sample: Sample, level: F64, fraction: F64) -> Sample {
  average = level + (sample.average - level) * (1.0 - fraction).sqrt()
  Sample { ..sample, average, scatter: sample.scatter * (1.0 - fraction) }
}

fn votes_in(entries: [Entry]) -> F64 {
  total(entries, entry => entry.influence * min(entry.sample.votes, 30.0))
}

fn scatter_around(entries: [Entry], level: F64) -> F64 {
  total(entries, entry => {
    own = entry.sample
    votes_in([entry]) * (own.scatter / own.votes + (own.average - level).powi(2))
  })
}

pub fn total<T>(parts: [T], term: fn(T) -> F64) -> F64 {
  var sum = 0.0
  for part in parts { sum += term(part) }
  sum
}
