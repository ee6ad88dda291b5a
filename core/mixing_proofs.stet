// The lemmas behind the claims of `mix`.

part of mixing

// What the rule does next, where the rows that are left begin with a run of one group.
proof fn one_turn<Name: Key + Copy + Owned, Item: Key + Copy + Owned>(
  listed: [RankedInFamily<Name, Item>],
  run: [RankedInFamily<Name, Item>],
  rest: [RankedInFamily<Name, Item>],
  family_average: Score,
) {
  require run.size > 0, rest.size > 0, rest[0].group != run[0].group
  require every row in run { row.group == run[0].group }

  spec breaks = listed.size >= 3
    and every row in listed[listed.size - 3..] { row.group == run[0].group }
    and may_move_up(rest[0].summary, family_average)

  claim identical(
    mixed_in_turn(listed, run + rest, family_average),
    if breaks {
      mixed_in_turn(listed + [rest[0]], run + rest[1..], family_average)
    } else {
      mixed_in_turn(listed + [run[0]], run[1..] + rest, family_average)
    },
  )
}

proof fn last_run_goes_on<Name: Key + Copy + Owned, Item: Key + Copy + Owned>(
  listed: [RankedInFamily<Name, Item>],
  run: [RankedInFamily<Name, Item>],
  family_average: Score,
) {
  require every row in run { row.group == run[0].group }
  decreases run.size

  claim identical(mixed_in_turn(listed, run, family_average), listed + run)

  if run.size == 0 { return }
  last_run_goes_on(listed + [run[0]], run.without(0), family_average)
}

// The rule lists each row once, and no row passes one that it may not.
proof fn turns_are_fair<Name: Key + Copy + Owned + Ordered, Item: Key + Copy + Owned + Ordered>(
  listed: [RankedInFamily<Name, Item>],
  left: [RankedInFamily<Name, Item>],
  family_average: Score,
) {
  require is_by_lower_bound(left)
  require every later in 0..listed.size {
    every earlier in 0..later { may_precede(listed[earlier], listed[later], family_average) }
  }

  require every earlier in listed {
    every later in left { may_precede(earlier, later, family_average) }
  }

  decreases left.size

  spec rows = mixed_in_turn(listed, left, family_average)

  claim is_permutation(rows, listed + left)
  claim every later in 0..rows.size {
    every earlier in 0..later { may_precede(rows[earlier], rows[later], family_average) }
  }

  if left.size == 0 { return }
  at = next_place(listed, left, family_average)
  turns_are_fair(listed + [left[at]], left.without(at), family_average)
}
