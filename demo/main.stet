// Ranks a shop's kettles by their reviews, and some download mirrors by how often they work.

import ratings { Ranked, Ratings, Score }

fn main() {
  var reviews = Ratings<Text, Text>.new(ratings.five_stars)
  for (kettle, counts) in [
    ("Aria", [1, 0, 2, 27, 270]),
    ("Brio", [0, 0, 0, 0, 1]),
    ("Cosy", [2, 3, 10, 25, 20]),
    ("Duet", [17, 2, 1, 2, 22]),
    ("Echo", [0, 1, 2, 6, 9]),
  ] {
    for at, count in counts { reviews.add("kettles", kettle, at + 1, count) }
  }

  // One customer thinks better of Cosy, and another takes back a review of Echo.
  reviews.change("kettles", "Cosy", from: 1, to: 4)
  reviews.withdraw("kettles", "Echo", 2)
  print_table(reviews.ranking("kettles"))

  var downloads = Ratings<Text, Text>.new(ratings.pass_fail)
  for (mirror, passed, failed) in [("north", 970, 30), ("south", 3, 0), ("west", 170, 30)] {
    downloads.add("mirrors", mirror, 1, count: passed)
    downloads.add("mirrors", mirror, 0, count: failed)
  }

  Console.print("")
  print_table(downloads.ranking("mirrors"))
}

fn print_table(rows: [Ranked<Text>]) {
  print_row("item", ["votes", "average", "score", "at least"])
  for row in rows {
    summary = row.summary
    var cells: List<Text> = [
      "{summary.votes}",
      shown(summary.average),
      shown(summary.score),
      shown(summary.lower_bound),
    ]
    if summary.is_divided { cells.push("divided") }
    print_row(row.item, cells)
  }
}

fn print_row(name: Str, cells: [Text]) {
  Console.print(name.pad_end(5) + cells.map(cell => cell.pad_start(10)).join(""))
}

fn shown(score: Score) -> Text { F64(score).to_fixed(2) }
