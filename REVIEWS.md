# Reviews

## 2027-01-08, at 5c1184f

Two bugs, both seen from a separate project that added the package with `stet add`.

### 1. One lucky trial tops a small group with low success rates

**Input.** On `pass_fail`, in one group that's in no family, five items have 10,000 trials each, with 80,
90, 100, 110 and 120 passes. Ten new items have one trial each, and one of them passes. If they all pass
1% of the time, as the others do, that happens in about one such group in eleven.

**Right answer.** The item with 120 passes is first, and the lucky one scores near 1%. SPEC.md pulls items
toward their group "so that tiny samples don't top the list", and 50,000 trials show that these are alike.

**What it did.** The lucky item is first in both orders. By score, the nine that have only ever failed
come next, above all five proven items.

| | All ten fail | One passes |
|-|-|-|
| The group's weight | 1301 | 1 |
| The group's average | 1.0% | 5.5% |
| First in the default ranking | 120 of 10,000, with a bound of 1.0% | 1 of 1, with a bound of 4.0% |
| That item's score | 1.2% | 52.8% |
| The score of 0 of 1 | 1.0% | 2.8% |

With 20 items that pass 8 to 12 of 10,000, one pass among 100 newcomers still scores 50% and is first. I also
drew 500 groups of 3 items with 10,000 trials and 30 with 1 to 3, with every true rate from 0.5% to 1.5%.
In 34 of them a tiny sample was first, with a bound above every item's true rate. The input above is ranked
rightly once it's in a family with a second group of five such proven items.

### 2. Items that differ most are reported as nearly alike

**Input.** On `pass_fail`, 100 items have 1,000 trials each. Read `prior(group).item_deviation()`.

**Right answer.** README.md calls this "how much its items really differ", which SPEC.md says is learned.
With so many trials, it's the standard deviation of the items' rates.

**What it did.** It's right up to a point, and then falls as the items move further apart.

| The items' rates | Right | Reported |
|-|-|-|
| Half 40%, half 60% | 0.10 | 0.10 |
| Half 15%, half 85% | 0.35 | 0.35 |
| Half 5%, half 95% | 0.45 | 0.23 |
| Half 0%, half 100% | 0.50 | 0.09 |
| The same, in a family of two such groups | 0.50 | 0.0009 |
| Ninety mirrors at 99.9%, and ten dead ones | 0.30 | 0.06 |

On five stars, with half the items at 4.9 and half at 1.1, it reports 0.45 for 1.9. These items' scores are
hardly affected, since the weight is already as low as it may be.

### For the owner to decide

README.md or NOTES.md allows each of these, but a user could be hurt. They're on five stars unless they say.

- **Should mixing lift a lone one-star review?** Take six kettles at 4.5 and twenty toasters at 4.8, with
  1,000 votes each, and a toaster with one one-star vote. That scores 4.80 with a bound of 1.00, and is
  listed above three of the kettles.
- **Is rule 4's protection too narrow, now that there's mixing?** In a family of six kettles with 1,000 votes
  each at 4.585 to 4.59, and a toaster with one five-star vote, the toaster is fourth, with a bound of 1.16.
  Where a poor third group lowers the family's average, it also passes items with 99 five-star votes, and 11
  five-star votes pass 1,000 that average 4.95.
- **Should a family hide a bad item?** A group has one item with three five-star votes, and one with three
  one-star votes. The second scores 1.50 alone, and 3.80 among 20 groups whose items average 3.8 to 4.2.
- **Should one outstanding item let flukes up the list?** Among 50 items that pass 1% to 3% of 10,000 trials,
  1 of 1 is 41st. Add one item at 50%, and the weight falls from 594 to 5, so 1 of 1 is second.
- **Should a newcomer be listed below a proven dud?** One five-star review is below 1,000 that average 1.3.
- **Is a placed group's speed enough?** In a family of 2,000 groups of 50 items, ranking 50 groups in turn takes
  4.6 s, so all of them would take three minutes. With 100,000 groups, one `summary` takes about 2 s.
- **Is a wide scale's memory acceptable?** From -1000 to 1000, 100,000 items with one vote each take 1.6 GB.

### Tried, with nothing found

- 30,000 drawn families on seven scales, with ties, unanimous groups, counts up to 10¹³ and odd keys (empty,
  accented, with a NUL, or the family's own). None panicked. The order and the mixing matched a model of my
  own. Results were the same after a vote was added, changed and withdrawn, after a group left and came back,
  and after saving and restoring in reverse.
- 144 simulated families with known rates from under 1% to over 95%. At least 92% of the bounds held in each.
- One huge group among small ones, the largest and smallest Ints, a full group, and README.md's examples.
- The other gaps in NOTES.md (a slow standout, a better vote that lowers a bound, and a lone review that wins
  by score), which behave as it says.
