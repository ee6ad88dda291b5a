// Checks the promised times for a family of 2,000 groups of 50 items, with 1 to 20 votes each, and
// for two whose rankings have very long runs.

import random
import ratings { Ratings }

fn main() -> u8 {
  var rng = random.new(1), shop = Ratings<Int, Int>.new(ratings.five_stars)
  for group in 0..2000 {
    shop.place(group, 0)
    for item in 0..50 {
      lowest = rng.between(1, 4)
      for _ in 0..rng.between(1, 20) { shop.add(group, item, rng.between(lowest, 5)) }
    }
  }

  summary = fastest(() => "a score of {shop.summary(0, 0)?.score else panic("it has votes")}")
  ranking = fastest(() => "{shop.family_ranking(0).size.with_commas()} items")
  if summary < 200ms and ranking < 1s and broken_run() < 1s and unbroken_run() < 1s { 0 } else { 1 }
}

// Every fourth row comes from far down the list.
fn broken_run() -> Duration {
  var shop = Ratings<Text, Text>.new(ratings.five_stars)
  for group in ["a", "b"] { add_tied_items(edit shop, group, items: 50_000, stars: 4) }
  fastest(() => {
    top = shop.family_ranking("home")[..7].map(row => row.group).join("")
    if top != "aaabaaa" { panic("the ranking begins {top}") }
    "a broken run"
  })
}

// The only other group is far down the list, and never good enough.
fn unbroken_run() -> Duration {
  var shop = Ratings<Text, Text>.new(ratings.five_stars)
  add_tied_items(edit shop, "a", items: 100_000, stars: 4)
  add_tied_items(edit shop, "b", items: 1000, stars: 2)
  fastest(() => {
    rows = shop.family_ranking("home")
    if rows[100_000..].count(row => row.group == "b") != 1000 { panic("b's items aren't last") }
    "an unbroken run"
  })
}

fn add_tied_items(edit shop: Ratings<Text, Text>, group: Text, items: Int, stars: Int) {
  shop.place(group, "home")
  for item in 0..items { shop.add(group, "{group}{item}", stars, count: 20) }
}

// The best of several tries, since the machine may be busy with other work.
fn fastest(work: fn() -> Text) -> Duration {
  var best = 1h, outcome = ""
  for _ in 0..10 {
    start = Clock.monotonic()
    outcome = work()
    best = min(best, Clock.monotonic() - start)
  }

  Console.print("{outcome} in {best}")
  best
}
