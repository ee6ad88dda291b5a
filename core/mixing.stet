// Breaks up long runs of one group in a family's ranking.

import ./ranking { RankedInFamily }
import ./scale { Scale }
import ./score { Score, lucky_votes, step }
import ./summary { Summary }

// After this many rows of one group, another group's item may come next.
const long_run = 3

// Lists the rows in their order, except that after a long run, the first row of any other group
// goes next if it's good enough. It takes one pass, however far a row moves.
pub fn mix<Name: Key + Copy + Owned, Item: Copy + Owned>(
  take rows: List<RankedInFamily<Name, Item>>,
  family_average: Score,
  scale: Scale,
) -> List<RankedInFamily<Name, Item>> {
  var listed = List<RankedInFamily<Name, Item>>()
  listed.reserve(rows.size)

  // The rows above `row` that aren't listed yet, which are all of one group.
  var waiting = Deque<RankedInFamily<Name, Item>>(), loved_waiting = 0
  for row in take rows {
    while waiting.first() is some(next) and next.group != row.group {
      // A tiny sample's score can easily reach the family's average, so that test alone would let
      // one five-star review outrank hundreds of nearly perfect ones.
      may_pass = row.summary.score >= family_average
        and (row.summary.votes > lucky_votes or loved_waiting == 0)
      if may_pass and ends_in_long_run(listed, next.group) { break }

      if is_loved(next.summary, scale) { loved_waiting -= 1 }
      listed.push(waiting.pop_front() else panic("it has a first row"))
    }

    if waiting.first() is some(next) and next.group != row.group {
      listed.push(row)
    } else {
      if is_loved(row.summary, scale) { loved_waiting += 1 }
      waiting.push_back(row)
    }
  }

  listed.append(waiting.into_list())
  listed
}

fn ends_in_long_run<Name: Key + Copy + Owned, Item: Copy + Owned>(
  listed: [RankedInFamily<Name, Item>],
  group: Name,
) -> Bool {
  listed.size >= long_run and listed.last_items(long_run).all(row => row.group == group)
}

// Whether the item has 100 votes or more, which average in the top tenth of the scale.
fn is_loved(summary: Summary, scale: Scale) -> Bool {
  summary.votes >= 100 and summary.average.units >= scale.best * step - scale.span() * (step / 10)
}
