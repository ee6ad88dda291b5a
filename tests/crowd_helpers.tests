// Items that all have the same true quality, for the tests of what one more vote may do to them.

import random
import ratings { Scale, Score, Summary, five_stars, pass_fail }
import ./shop_helpers { Shop }

// Each vote is `usual`, or with a chance of `other_rate`, `other`.
pub data Crowd { scale: Scale, usual: Int, other: Int, other_rate: F64 }

pub fn drawn_crowd(edit rng: random.Rng) -> Crowd {
  scale = [pass_fail, five_stars, Scale { worst: -50, best: 50 }][rng.below(3)]
  low = rng.between(scale.worst, scale.best - 1)
  (usual, other) = if rng.chance(0.5) { (low, low + 1) } else { (low + 1, low) }
  Crowd { scale, usual, other, other_rate: [0.0, 0.00001, 0.001, 0.01, 0.2, 0.5][rng.below(6)] }
}

// Adds items, numbered up from 0, that each have from 10,000 to a billion votes.
pub fn Crowd.add_proven(self, edit rng: random.Rng, edit shop: Shop, group: Text, items: Int) {
  for item in 0..items {
    votes = 10.pow(rng.between(4, 9))
    others = (@other_rate * F64(votes)).to_int() else panic("it's small")
    shop.add(group, item, @usual, votes - others)
    shop.add(group, item, @other, others)
  }
}

// Adds items, numbered down from -1, that each have from 1 to `most` votes.
pub fn Crowd.add_thin(
  self,
  edit rng: random.Rng,
  edit shop: Shop,
  group: Text,
  items: Int,
  most: Int,
) {
  for item in -items..0 {
    for _ in 0..rng.between(1, most) {
      shop.add(group, item, if rng.chance(@other_rate) { @other } else { @usual })
    }
  }
}

// Whether an item and its group are both given about their true quality. The exception is in
// README.md: a score rises by no more than the span over the whole square root of its votes.
pub fn Crowd.is_recognized(self, item: Summary) -> Bool {
  highest = item.average.units + Score(@scale.span()).units / item.votes.isqrt()
  @is_near(item.group_average) and (@is_near(item.score) or item.score.units == highest)
}

// Whether a score is within a fiftieth of the scale of the items' true quality.
pub fn Crowd.is_near(self, score: Score) -> Bool {
  quality = F64(@usual) + @other_rate * F64(@other - @usual)
  F64(score).is_near(quality, F64(@scale.span()) / 50.0)
}
