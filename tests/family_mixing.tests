import ratings { Ratings, five_stars }

// Unlike a Shop's, its items have names, so that an order can be written out.
type Catalog = Ratings<Text, Text>

const groups = Map.of_pairs([("K", "kettles"), ("T", "toasters"), ("M", "mixers"), ("U", "urns")])

// Gives an item five-star and three-star votes, and puts its group in the family "home".
fn add_and_place(edit catalog: Catalog, group: Text, item: Text, fives: Int, threes: Int = 0) {
  catalog.place(group, "home")
  catalog.add(group, item, 5, fives)
  catalog.add(group, item, 3, threes)
}

// An item such as K78 is a kettle with 100 votes, of which 78 are five-star.
fn catalog_of(items: Str) -> Catalog {
  var catalog = Catalog.new(five_stars)
  for item in items.words() {
    fives = item[1..].to_int() else panic("a number follows the letter")
    add_and_place(edit catalog, groups[item[..1]], item, fives, 100 - fives)
  }

  catalog
}

fn listed(catalog: Catalog, by: ratings.Order = :lower_bound, mixed: Bool = true) -> Text {
  catalog.family_ranking("home", by, mixed).map(row => row.item).join(" ")
}

// An item's score, and its family's average.
fn standing(catalog: Catalog, group: Text, item: Text) -> Text {
  score = catalog.summary(group, item)?.score else panic("it has votes")
  average = catalog.family_prior("home")?.average else panic("it has votes")
  "{F64(score).to_fixed(2)} against {F64(average).to_fixed(2)}"
}

const kitchen = "K78 K77 K76 K75 K74 T68 T66 U30 U20"

test "a good item of another group breaks a run of three" {
  catalog = catalog_of(kitchen)
  expect standing(catalog, "toasters", "T68") == "4.34 against 4.12"
  expect listed(catalog) == "K78 K77 K76 T68 K75 K74 T66 U30 U20"
  expect catalog.family_ranking("home") == catalog.family_ranking("home", mixed: true)
}

test "mixing can be turned off, and a ranking by score is never mixed" {
  expect listed(catalog_of(kitchen), mixed: false) == kitchen
  expect listed(catalog_of(kitchen), by: :score, mixed: each(true, false)) == kitchen
}

test "a run is broken again after three more of its rows" {
  expect listed(catalog_of("{kitchen} K73 K72 K71"))
    == "K78 K77 K76 T68 K75 K74 K73 T66 K72 K71 U30 U20"
}

test "a run goes on if the other item scores below the family's average" {
  var catalog = catalog_of(kitchen)
  catalog.take_out("toasters")
  expect standing(catalog, "urns", "U30") == "3.55 against 4.01"
  expect listed(catalog) == "K78 K77 K76 K75 K74 U30 U20"
}

test "only the first other item may break a run, and by its score, not its bound" {
  var catalog = catalog_of(kitchen)
  catalog.take_out("toasters")
  add_and_place(edit catalog, "mixers", "Fresh", 14, 6)
  expect standing(catalog, "mixers", "Fresh") == "4.36 against 4.13"
  expect listed(catalog) == "K78 K77 K76 Fresh K75 K74 U30 U20"

  add_and_place(edit catalog, "whisks", "Solid", 5000, 5000)
  expect standing(catalog, "whisks", "Solid") == "4.00 against 4.09"
  expect listed(catalog) == "K78 K77 K76 K75 K74 Solid Fresh U30 U20"
  expect catalog.family_ranking("home")[5..7].map(row => F64(row.summary.lower_bound).to_fixed(2))
    == ["3.98", "3.77"]
}

test "a run that doesn't start at the top is broken too" {
  expect listed(catalog_of("K78 T72 T71 T70 T69 M64 U30 U20")) == "K78 T72 T71 T70 M64 T69 U30 U20"
}

test "a score that equals the family's average is enough to break a run" {
  var catalog = Catalog.new(five_stars)
  for group in ["a", "b"] {
    catalog.place(group, "home")
    for n in 1..=5 { catalog.add(group, "{group}{n}", 4, count: 20) }
  }

  expect listed(catalog) == "a1 a2 a3 b1 a4 a5 b2 b3 b4 b5"
}

// The dud lowers the family's average, and ranks below even a lone review.
fn catalog_with_a_dud(items: Str) -> Catalog {
  var catalog = catalog_of(items)
  catalog.place("urns", "home")
  catalog.add("urns", "Dud", 1, count: 100)
  catalog
}

test "one five-star review never breaks a run" {
  var catalog = catalog_with_a_dud("K78 K77")
  for n in 1..=5 { add_and_place(edit catalog, "kettles", "L{n}", 300 - n, n) }
  add_and_place(edit catalog, "toasters", "Lucky", 1)
  expect listed(catalog, mixed: false) == "L1 L2 L3 L4 L5 K78 K77 Lucky Dud"
  expect listed(catalog) == "L1 L2 L3 L4 L5 K78 K77 Lucky Dud"
}

test "only an item with ten votes or fewer waits for a run, whatever it would pass" {
  (votes, fives, threes, order) = each(
    (10, 80, 20, "Fourth New"),
    (11, 80, 20, "New Fourth"),
    (10, 80, 19, "Fourth New"),
    (10, 7999, 2001, "Fourth New"),
  )
  var catalog = catalog_with_a_dud("K99 K98 K97")
  add_and_place(edit catalog, "kettles", "Fourth", fives, threes)
  add_and_place(edit catalog, "toasters", "New", votes)
  expect listed(catalog, mixed: false) == "K99 K98 K97 Fourth New Dud"
  expect listed(catalog) == "K99 K98 K97 {order} Dud"
}

test "a tiny sample waits for the whole run" {
  var catalog = catalog_with_a_dud("K99 K98 K97 K80 K70")
  add_and_place(edit catalog, "kettles", "Solid", 7900, 2100)
  add_and_place(edit catalog, "toasters", "Lucky", 1)
  expect listed(catalog) == "K99 K98 K97 Solid K80 K70 Lucky Dud"
}

test "where the first other item is a tiny sample, none further down is tried" {
  var catalog = catalog_with_a_dud("K99 K98 K97 K96")
  add_and_place(edit catalog, "toasters", "Tiny", 10)
  add_and_place(edit catalog, "mixers", "Fresh", 9, 2)
  expect listed(catalog) == "K99 K98 K97 K96 Tiny Fresh Dud"
  catalog.take_out("toasters")
  expect listed(catalog) == "K99 K98 K97 Fresh K96 Dud"
}

// Six kettles, which have 1,000 votes each and average 4.5.
fn catalog_of_kettles() -> Catalog {
  var catalog = Catalog.new(five_stars)
  for group in ["kettles", "toasters"] { catalog.place(group, "home") }
  for n in 1..=6 {
    for stars in [4, 5] { catalog.add("kettles", "K{n}", stars, count: 500) }
  }

  catalog
}

test "a lone one-star review isn't lifted by its good group's score" {
  var catalog = catalog_of_kettles()
  for n in 1..=20 {
    catalog.add("toasters", "T{n}", 5, count: 800)
    catalog.add("toasters", "T{n}", 4, count: 200)
  }

  catalog.add("toasters", "Lone", 1)
  expect catalog.family_ranking("home").map(row => row.item[..1]).join("")
    == "T".repeat(20) + "KKKKKKL"
}

test "it takes eleven votes to break a run, even if all are five-star" {
  (votes, order) = each((1, "K4 K5 K6 New"), (10, "K4 K5 K6 New"), (11, "New K4 K5 K6"))
  var catalog = catalog_of_kettles()
  catalog.add("toasters", "New", 5, votes)
  expect listed(catalog) == "K1 K2 K3 {order}"
}
