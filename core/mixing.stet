// Breaks up long runs of one group in a family's ranking.

part mixing_proofs

import ./ranking { RankedInFamily, ranks_above_in_family }
import ./score { Score, lucky_votes }
import ./summary { Summary }

// After this many rows of one group, another group's item may come next.
const long_run = 3

// Lists the rows in their order, except that after a long run, the first row of any other group
// goes next if it's good enough. It takes one pass, however far a row moves.
pub fn mix<Name: Key + Copy + Owned + Ordered, Item: Key + Copy + Owned + Ordered>(
  take rows: List<RankedInFamily<Name, Item>>,
  family_average: Score,
) -> List<RankedInFamily<Name, Item>> {
  claim identical(result, mixed_in_turn([], rows, family_average))

  // The rows always come in that order. It isn't a `proved require`, which each program that uses
  // the package would have to prove before it could be released.
  claim if is_by_lower_bound(rows) { is_permutation(result, rows) }
  claim if is_by_lower_bound(rows) {
    every later in 0..result.size {
      every earlier in 0..later { may_precede(result[earlier], result[later], family_average) }
    }
  }

  proof if is_by_lower_bound(rows) { turns_are_fair([], rows, family_average) }

  var listed = List<RankedInFamily<Name, Item>>()
  listed.reserve(rows.size)

  // The rows above `row` that aren't listed yet, which are all of one group.
  var waiting = Deque<RankedInFamily<Name, Item>>()
  spec all = rows
  spec goal = mixed_in_turn([], all, family_average)
  for at, row in take rows {
    invariant every other in waiting.into_list() { other.group == waiting[0].group }
    invariant identical(
      mixed_in_turn(listed, waiting.into_list() + all[at..], family_average),
      goal,
    )

    if waiting.first() is some(first) and first.group == row.group {
      waiting.push_back(row)
      continue
    }

    // `row` is the first of another group, so the waiting rows are listed until it may break in.
    may_break_in = is_good_enough(row.summary, family_average)
    while waiting.first() is some(next)
        and not (may_break_in and ends_in_long_run(listed, next.group)) {
      invariant every other in waiting.into_list() {
        other.group == waiting[0].group and other.group != row.group
      }

      invariant identical(
        mixed_in_turn(listed, waiting.into_list() + all[at..], family_average),
        goal,
      )

      proof one_turn(listed, waiting.into_list(), all[at..], family_average)

      listed.push(waiting.pop_front() else panic("it has a first row"))
    }

    if waiting.is_empty() {
      waiting.push_back(row)  // It begins the next run.
    } else {
      proof one_turn(listed, waiting.into_list(), all[at..], family_average)

      listed.push(row)  // It breaks this one.
    }
  }

  proof last_run_goes_on(listed, waiting.into_list(), family_average)
  listed.append(waiting.into_list())
  listed
}

// A tiny sample's score is mostly its group's, so it can reach the family's average unearned.
fn is_good_enough(summary: Summary, family_average: Score) -> Bool {
  summary.score >= family_average and summary.votes > lucky_votes
}

fn ends_in_long_run<Name: Key + Copy + Owned, Item: Copy + Owned>(
  listed: [RankedInFamily<Name, Item>],
  group: Name,
) -> Bool {
  listed.size >= long_run and listed.last_items(long_run).all(row => row.group == group)
}

// The rule that users are promised, one row at a time. It shares nothing with `mix`, so that it can
// check it.
pub spec fn mixed_in_turn<Name: Key + Copy + Owned, Item: Key + Copy + Owned>(
  listed: [RankedInFamily<Name, Item>],
  left: [RankedInFamily<Name, Item>],
  family_average: Score,
) -> [RankedInFamily<Name, Item>] {
  decreases left.size

  if left.size == 0 { return listed }
  at = next_place(listed, left, family_average)
  mixed_in_turn(listed + [left[at]], left.without(at), family_average)
}

// Which of the rows that are left is listed next.
spec fn next_place<Name: Key + Copy + Owned, Item: Key + Copy + Owned>(
  listed: [RankedInFamily<Name, Item>],
  left: [RankedInFamily<Name, Item>],
  family_average: Score,
) -> Int {
  require left.size > 0

  claim 0 <= result < left.size
  claim result == 0 or may_move_up(left[result].summary, family_average)
  claim every passed in 0..result { left[passed].group != left[result].group }

  group = left[0].group
  if listed.size < 3 or any row in listed[listed.size - 3..] { row.group != group } { return 0 }
  other = left.find_where(row => row.group != group) else return 0
  if may_move_up(left[other].summary, family_average) { other } else { 0 }
}

// Whether a mixed ranking may have the two rows in this order.
pub spec fn may_precede<Name: Key + Copy + Owned + Ordered, Item: Key + Copy + Owned + Ordered>(
  earlier: RankedInFamily<Name, Item>,
  later: RankedInFamily<Name, Item>,
  family_average: Score,
) -> Bool {
  ranks_above_in_family(earlier, later, :lower_bound)
    or earlier.group != later.group and may_move_up(earlier.summary, family_average)
}

// Whether mixing may list an item before other groups' rows that rank above it.
spec fn may_move_up(summary: Summary, family_average: Score) -> Bool {
  summary.score >= family_average and summary.votes > 10
}

pub spec fn is_by_lower_bound<Name: Key + Copy + Owned + Ordered, Item: Key + Copy + Owned + Ordered>(
  rows: [RankedInFamily<Name, Item>],
) -> Bool {
  every later in 0..rows.size {
    every earlier in 0..later {
      ranks_above_in_family(rows[earlier], rows[later], :lower_bound)
    }
  }
}
