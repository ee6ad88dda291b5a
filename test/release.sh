#!/bin/sh
# Releases separate programs that add this package, as a user's would.
set -eu

# Each caller would have to prove one of these again, for its own keys and without proofs/found/.
if grep -n '^ *proved require' ratings.stet core/*.stet parts/*.stet proofs/*.stet; then
  echo "callers can reach these, so write each as a condition of the claims that need it"
  exit 1
fi

package=$PWD
work=$(mktemp -d)
trap 'rm -rf "$work"' EXIT
cd "$work"
stet new . tool empty
stet add "$package" local/ratings

# Prints the README's nth block of code.
example() {
  awk -v n="$1" '/^```/ { inside = /stet/ && ++seen == n; next } inside' "$package/README.md"
}

# The first example, with the lines under "Families" at the end of its main.
{ example 1 | sed '$d'; example 2 | sed 's/^/  /'; echo '}'; } > src/main.stet
stet release -o out/caller
out/caller > printed
diff printed - <<'END'
Aria is at least 4.85
Brio is at least 1.16
kettles: Aria
kettles: Brio
urns: Cosy
END

# Every call in the README, with each kind of key.
cat > src/main.stet <<'END'
import local/ratings { Ratings }

data Code { number: Int }

Code is Ordered

fn use_all<Name: Key + Copy + Owned + Ordered>(a: Name, b: Name) {
  var reviews = Ratings<Name, Name>.new(ratings.five_stars)
  reviews.add(a, b, 5, count: 3)
  reviews.withdraw(a, b, 5)
  reviews.change(a, b, from: 5, to: 4)
  for group in [a, b] { reviews.place(group, a) }
  reviews.take_out(b)

  is_right = reviews.count(a, b, 4) == 1
    and reviews.votes_in(a) == 2
    and reviews.family_of(a) == a
    and reviews.counts().size == 2
    and reviews.placements().size == 1
    and reviews.summary(a, b)?.score == 4.5
    and reviews.prior(a) is some(prior) and prior.item_deviation() > 0.0
    and reviews.family_prior(a)?.average == 4.5
    and reviews.ranking(a).size == 1
    and reviews.family_ranking(a).size == 1
    and reviews.family_ranking(a, by: :score).size == 1
    and reviews.family_ranking(a, mixed: false).size == 1
  if not is_right { panic("a call gave the wrong answer") }
}

fn main() {
  use_all<Text>("a", "b")
  use_all<Int>(1, 2)
  use_all<(Text, Int)>(("a", 1), ("a", 2))
  use_all<Code>(Code { number: 1 }, Code { number: 2 })
}
END
stet release -o out/caller
out/caller
