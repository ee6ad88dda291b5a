// Compares a mixed ranking with the rule as README.md words it, followed one row at a time.

import random
import ratings { RankedInFamily, Ratings, Scale, Score, five_stars, pass_fail }

type Row = RankedInFamily<Int, Int>

test "a family is mixed as the plain rule says, and each group keeps its own ranking" {
  scale = each(pass_fail, five_stars, Scale { worst: -7, best: 3 })
  all = lopsided_family(seed: each(0..150), scale)
  average = all.family_prior(0)?.average else panic("it has votes")
  rows = all.family_ranking(0)
  expect rows == plainly_mixed(all.family_ranking(0, mixed: false), average)
  for group in 0..4 {
    expect rows.filter(row => row.group == group).map(row => (row.item, row.summary))
      == all.ranking(group).map(row => (row.item, row.summary))
  }
}

fn plainly_mixed(unmixed: [Row], average: Score) -> List<Row> {
  var listed = List<Row>(), left = copy unmixed
  while not left.is_empty() { listed.push(left.remove(next_place(listed, left, average))) }

  listed
}

fn next_place(listed: [Row], left: [Row], average: Score) -> Int {
  if listed.last_items(3).count(row => row.group == left[0].group) < 3 { return 0 }
  other = left.find_where(row => row.group != left[0].group) else return 0
  if left[other].summary.score < average or left[other].summary.votes <= 10 { 0 } else { other }
}

// Up to 40 items in up to four groups, most of them in the first. Many tie or nearly do, and many
// have 10 or 11 votes, which are either side of the rule's limit.
fn lopsided_family(seed: Int, scale: Scale) -> Ratings<Int, Int> {
  var rng = random.new(seed), all = Ratings<Int, Int>.new(scale)
  for item in 0..rng.between(1, 40) {
    group = rng.below(rng.between(1, 4))
    votes = [1, 10, 11, 99, 100, 1000][rng.below(if group == 0 { 6 } else { 2 + seed % 5 })]
    liked = votes * [0, 50, 89, 90, 100, 100][rng.below(6)] / 100
    all.place(group, 0)
    all.add(group, item, scale.best, liked)
    all.add(group, item, scale.worst, votes - liked)
  }

  all
}
