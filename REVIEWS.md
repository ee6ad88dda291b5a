# Reviews

## 2027-01-08, at 5c1184f

Two bugs, both seen from a separate project that added the package with `stet add`.

### 1. One lucky trial tops a small group with low success rates

**Input.** On `pass_fail`, in one group that's in no family, five items have 10,000 trials each, with 80,
90, 100, 110 and 120 passes. Ten new items have one trial each, and one of them passes. If they all pass
1% of the time, as the others do, that happens in about one such group in eleven.

**Right answer.** The item with 120 passes is first, and the lucky one scores near 1%. SPEC.md pulls items
toward their group "so that tiny samples don't top the list", and 50,000 trials show that these are alike.

**What it did.** The lucky item is first in both orders. By score, the nine that have only ever failed
come next, above all five proven items.

| | All ten fail | One passes |
|-|-|-|
| The group's weight | 1301 | 1 |
| The group's average | 1.0% | 5.5% |
| First in the default ranking | 120 of 10,000, with a bound of 1.0% | 1 of 1, with a bound of 4.0% |
| That item's score | 1.2% | 52.8% |
| The score of 0 of 1 | 1.0% | 2.8% |

With 20 items that pass 8 to 12 of 10,000, one pass among 100 newcomers still scores 50% and is first. I also
drew 500 groups of 3 items with 10,000 trials and 30 with 1 to 3, with every true rate from 0.5% to 1.5%.
In 34 of them a tiny sample was first, with a bound above every item's true rate. The input above is ranked
rightly once it's in a family with a second group of five such proven items.

### 2. Items that differ most are reported as nearly alike

**Input.** On `pass_fail`, 100 items have 1,000 trials each. Read `prior(group).item_deviation()`.

**Right answer.** README.md calls this "how much its items really differ", which SPEC.md says is learned.
With so many trials, it's the standard deviation of the items' rates.

**What it did.** It's right up to a point, and then falls as the items move further apart.

| The items' rates | Right | Reported |
|-|-|-|
| Half 40%, half 60% | 0.10 | 0.10 |
| Half 15%, half 85% | 0.35 | 0.35 |
| Half 5%, half 95% | 0.45 | 0.23 |
| Half 0%, half 100% | 0.50 | 0.09 |
| The same, in a family of two such groups | 0.50 | 0.0009 |
| Ninety mirrors at 99.9%, and ten dead ones | 0.30 | 0.06 |

On five stars, with half the items at 4.9 and half at 1.1, it reports 0.45 for 1.9. These items' scores are
hardly affected, since the weight is already as low as it may be.

### For the owner to decide

README.md or NOTES.md allows each of these, but a user could be hurt. They're on five stars unless they say.

- **Should mixing lift a lone one-star review?** Take six kettles at 4.5 and twenty toasters at 4.8, with
  1,000 votes each, and a toaster with one one-star vote. That scores 4.80 with a bound of 1.00, and is
  listed above three of the kettles.
- **Is rule 4's protection too narrow, now that there's mixing?** In a family of six kettles with 1,000 votes
  each at 4.585 to 4.59, and a toaster with one five-star vote, the toaster is fourth, with a bound of 1.16.
  Where a poor third group lowers the family's average, it also passes items with 99 five-star votes, and 11
  five-star votes pass 1,000 that average 4.95.
- **Should a family hide a bad item?** A group has one item with three five-star votes, and one with three
  one-star votes. The second scores 1.50 alone, and 3.80 among 20 groups whose items average 3.8 to 4.2.
- **Should one outstanding item let flukes up the list?** Among 50 items that pass 1% to 3% of 10,000 trials,
  1 of 1 is 41st. Add one item at 50%, and the weight falls from 594 to 5, so 1 of 1 is second.
- **Should a newcomer be listed below a proven dud?** One five-star review is below 1,000 that average 1.3.
- **Is a placed group's speed enough?** In a family of 2,000 groups of 50 items, ranking 50 groups in turn takes
  4.6 s, so all of them would take three minutes. With 100,000 groups, one `summary` takes about 2 s.
- **Is a wide scale's memory acceptable?** From -1000 to 1000, 100,000 items with one vote each take 1.6 GB.

### Tried, with nothing found

- 30,000 drawn families on seven scales, with ties, unanimous groups, counts up to 10¹³ and odd keys (empty,
  accented, with a NUL, or the family's own). None panicked. The order and the mixing matched a model of my
  own. Results were the same after a vote was added, changed and withdrawn, after a group left and came back,
  and after saving and restoring in reverse.
- 144 simulated families with known rates from under 1% to over 95%. At least 92% of the bounds held in each.
- One huge group among small ones, the largest and smallest Ints, a full group, and README.md's examples.
- The other gaps in NOTES.md (a slow standout, a better vote that lowers a bound, and a lone review that wins
  by score), which behave as it says.

## 2027-01-08, at 6b5529a

A second review of the same code, which looked where the first didn't. Two more bugs, numbered on from its
two, which are still open. Both were seen from separate projects that added the package with `stet add`.

### 3. A program that calls `family_ranking` can't be released

**Input.** Make a project with `stet new DIR tool`, empty its src/ and test/, and add this package as README.md
says. Put README.md's first example in src/main.stet, with the three lines under "Families" at the end of
`main`. Run `stet accept` and `stet release`.

**Right answer.** It's released. SPEC.md asks for "a package that other programs import", and a release is
how a Stet program ships.

**What it did.** `stet build` passes and the program prints what README.md shows, but the release is refused:

    release: FAILED: 4 claims aren't proved (deps/local.ratings/core/family.stet:51,
    deps/local.ratings/ratings.stet:547, deps/local.ratings/ratings.stet:548 and 1 more).

The fourth is ratings.stet:552. All four are the package's, and the caller has no claims of its own.

- The caller's `stet prove --thorough` fails on the same four, though this repository's passes.
- It still fails after `stet prove deps`, which passes, and with this repository's proofs/found/ copied in.
- It fails with tuple and record keys too. With Int keys and `mixed: false`, two of the four fail.
- It's released if it calls `ranking`, `place`, `family_prior` and `summary`, but not `family_ranking`.

### 4. One vote in a new group upsets a family's average, and can top its ranking

This looks like bug 1, but here the items' weight stays right, and being in a family doesn't help.

**Input.** On `pass_fail`, a family has five groups. Each has five items of 10,000 trials, with 80, 90, 100,
110 and 120 passes. Place a sixth group, whose one item has one trial, and an empty seventh.

**Right answer.** Whichever way that trial goes, the family's average stays near 1%, the new item scores near
1%, and an item with 120 passes is first. README.md says that a group is pulled "far where its evidence is thin
and the groups are alike", and 250,000 trials show that these are alike. In any of the five older groups, the
same lucky item scores 1.0% and is 16th.

**What it did.**

| | The trial fails | It passes |
|-|-|-|
| The family's average, and the empty group's | 1.0% | 16.2% |
| `group_deviation` | 0.0009 | 0.34 |
| The family's `weight` and `item_weight` | 4761 and 4719 | 1 and 4451 |
| The new item's score | 1.0% | 58.1% |
| First in both orders | 120 of 10,000 | 1 of 1 |

- It's the same with a thousand times the trials. The average is still 9.6% with nine such groups, and is right
  with ten. With 8 to 12 passes in 10,000, the lucky item is first even among 50 groups.
- I drew 500 families of five groups with three items of 10,000 trials, and ten with one item of 1 to 3. Every
  true rate was from 0.5% to 1.5%. In 23 the family's average was over 2%, and in 22 a tiny sample was first.
- It happens on five stars too. Five groups each have five items of 1,000 votes, of which 780, 790, 800, 810
  and 820 are five-star and the rest four-star. One one-star vote in a sixth takes the average from 4.80 to 4.22.
- Mixing goes by that average, so the vote reorders other groups' items. Take six kettles from 4.85 to 4.90 and
  three toasters from 4.68 to 4.70, each with 1,000 votes of four or five stars. One one-star urn takes the
  average from 4.78 to 3.58, which lifts a toaster above three kettles. A lucky pass can stop all mixing.

### For the owner to decide

- **Should a group that has only ever failed look almost average?** A family has 20 groups whose three items
  pass 20, 50 and 80 of 100. Another's three items each fail all of 10,000 trials. Its average is 43%, and a new
  item there that fails its one trial scores 31%.
- **Should the deviations say when they're only a guess?** Where votes can't tell, they're reported like
  learned ones. A family of one item, with 500 one-star and 500 five-star votes, says that its groups differ by
  0.45 stars and its items by 0.63. A thousand groups that each toss the same fair coin once differ by 0.14.
- **Should a better vote cost an item its place?** NOTES.md says that it may lower a bound. So in a group of
  two, ten two-star reviews are listed above nine two-star reviews and a five-star one.

### Tried, with nothing found

- Tuple, record, variant, byte list, Bool and optional keys, saving and restoring through JSON, emptying a copy
  of a `Ratings`, counts of 0, and three of the refusals' messages.
- 1,500 drawn families, each also shifted to start at -1000 and stretched to 0 to 100. Scores and bounds
  matched to rounding, and `is_divided` matched, even with the votes mirrored. An item with one vote raised never
  scored below its twin.
- How often a bound holds when votes use all five stars, worked out exactly for 1,500 drawn mixes of 3 to 30
  votes in a good group. It was at least 95.3%.
- `group_deviation` in five families built with a known one of 0.1. It was within 0.006, except with one item to
  a group, where votes can't tell groups from items.
- Placing, moving, changing, withdrawing and taking out 300,000 groups, each in under 0.2 s. Keys that are
  multiples of 2⁴⁰ and nearly unanimous families weren't slow either.
