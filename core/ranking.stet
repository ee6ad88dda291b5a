// Puts a group's or a family's items in order.

import ./group { Group }
import ./prior { Prior }
import ./score { Score, is_on_scale }
import ./summary { Summary, summarize }

// What a ranking goes by.
pub type Order = lower_bound | score

pub data Ranked<Item: Owned> { item: Item, summary: Summary }

pub data RankedInFamily<Name: Owned, Item: Owned> { group: Name, item: Item, summary: Summary }

// Every item, best first. Ties go to the higher score, then more votes, then the lesser key.
pub fn rank<Item: Key + Copy + Owned + Ordered>(
  group: Group<Item>,
  prior: Prior,
  order: Order,
) -> List<Ranked<Item>> {
  require is_on_scale(prior.average, group.scale)

  claim result.size == group.tallies.size
  claim result.all_distinct(row => row.item)
  claim every item, _ in group.tallies {
    any row in result { row.item == item }
  }

  claim every row in result {
    group.tallies.get(row.item) is some(tally) and row.summary == summarize(tally, prior)
  }

  claim every later in 0..result.size {
    every earlier in 0..later { ranks_above(result[earlier], result[later], order) }
  }

  var rows = group.tallies.map((item, tally) => Ranked { item, summary: summarize(tally, prior) })
  rows.sort_with((a, b) => {
    (ours, theirs) = (merit(a.summary, order), merit(b.summary, order))
    if ours == theirs { a.item < b.item } else { ours > theirs }
  })

  rows
}

// Puts the best first. Ties go as in a group, but to the lesser group before the lesser item.
pub fn sort_family<Name: Key + Copy + Owned + Ordered, Item: Key + Copy + Owned + Ordered>(
  edit rows: List<RankedInFamily<Name, Item>>,
  order: Order,
) {
  claim is_permutation(rows, old rows)

  // No item is ever there twice. That isn't a `proved require`, which each program that uses the
  // package would have to prove before it could be released.
  claim if (old rows).all_distinct(row => (row.group, row.item)) {
    every later in 0..rows.size {
      every earlier in 0..later { ranks_above_in_family(rows[earlier], rows[later], order) }
    }
  }

  rows.sort_with((a, b) => {
    (ours, theirs) = (merit(a.summary, order), merit(b.summary, order))
    if ours != theirs { return ours > theirs }
    if a.group == b.group { a.item < b.item } else { a.group < b.group }
  })
}

fn merit(summary: Summary, order: Order) -> (Score, Score, Int) {
  (measure(summary, order), summary.score, summary.votes)
}

fn measure(summary: Summary, order: Order) -> Score {
  match order {
    :lower_bound => summary.lower_bound
    :score => summary.score
  }
}

// The order that users are promised. It shares nothing with `merit`, so that it can check it.
pub spec fn ranks_above<Item: Key + Copy + Owned + Ordered>(
  a: Ranked<Item>,
  b: Ranked<Item>,
  order: Order,
) -> Bool {
  (ours, theirs) = (a.summary, b.summary)
  if order == :lower_bound and ours.lower_bound != theirs.lower_bound {
    return ours.lower_bound > theirs.lower_bound
  }

  if ours.score != theirs.score { return ours.score > theirs.score }
  if ours.votes != theirs.votes { return ours.votes > theirs.votes }
  a.item < b.item
}

// The same order, where a row's key is its group's and then its item's.
pub spec fn ranks_above_in_family<Name: Key + Copy + Owned + Ordered, Item: Key + Copy + Owned + Ordered>(
  a: RankedInFamily<Name, Item>,
  b: RankedInFamily<Name, Item>,
  order: Order,
) -> Bool {
  ranks_above(
    Ranked { item: (a.group, a.item), summary: a.summary },
    Ranked { item: (b.group, b.item), summary: b.summary },
    order,
  )
}
