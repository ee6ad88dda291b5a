import ./cohorts { Cohort }

type Stars = Int where 1 <= it <= 5
type Shelf = Int where 0 <= it < 4
type Change = Int where -3 <= it <= 3

test "the running sums always equal a recount" (changes: List<(Shelf, Stars, Change)>) {
  var group = Group<Int>.new(Scale { worst: 1, best: 5 })
  for (item, stars, change) in changes {
    group.adjust(item, stars, max(change, -group.count(item, stars)))
    expect group.cohorts.in_order() == recount(group.tallies.values())
  }
}

fn recount(tallies: [Tally]) -> List<Cohort> {
  Set.of(tallies.map(tally => Int(tally.votes))).keys().sorted().map(votes => {
    members = tallies.filter(tally => tally.votes == votes)
    Cohort {
      votes_each: votes,
      items: members.size,
      points: members.sum(tally => tally.points()),
      points_squared: members.sum(tally => tally.points().pow(2)),
      squares: members.sum(tally => Int(tally.squares())),
    }
  })
}
