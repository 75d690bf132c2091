# Reviews

## 2027-01-06, at da80934
I found two bugs. Unless a case says otherwise, 1 to 4 groups are tried with the default options, and random number i of the m that are needed is (i + 0.5) / m. GRID is the 75 points (a, b), then (10 + a, b), then (a, 10 + b), for each whole a and b from -2 to 2, where b varies fastest.

### Bugs
**1. One wild value turns a diagonal fit of seconds into minutes, if there are many dimensions.**

Input: 150 points from three populations in 8,000 dimensions, which is the size of a table of gene readings.

```stet
var rng = random.new(1)
var points = List.filled_by(150, i => List.filled_by(8000, _ => 4.0 * F64(i % 3) + rng.normal()))
points[0][0] = 9999.0
random_numbers = List.filled_by(20, i => (F64(i) + 0.5) / 20.0)
found = gmm.fit(points, 1, 4, random_numbers, gmm.Options { shapes: [:diagonal] })
```

Right answer: three groups, with point 0 set aside, in about the time that it takes without the 9999. The diagonal shapes are the only ones for more dimensions than points, and README.md says that their iterations grow just in proportion to the dimensions.

What it did: it gave that answer, but took about 100 times as long. These are times for `fit` alone, from `stet build`, and the last row was run twice.

| Dimensions | Without the 9999 | With it |
|-|-|-|
| 2,000 | 0.3 s | 1.8 s |
| 4,000 | 0.6 s | 13 s |
| 8,000 | 1.6 s and 2.7 s | 184 s and 219 s |

**2. Under the full and diagonal shapes, the same group can be returned twice.**

Input: one dimension, on 6.7, 11.4, 84.9, 79.3, 78, 73.4, -2.1, -0.5, 82.4, -7.9, 72.3, 5, 499, -780, 810 and -376, with exactly six groups. `shapes: [:diagonal]` gives the same.

Right answer: groups that all differ, even if there are fewer than six. Rule 4 in NOTES.md says that I'm never given the same one twice. README.md makes an exception only for shared groups, and even those count as duplicates within a thousandth of a standard deviation. NOTES.md makes one for halves that would be flat, and these groups are nowhere near flat.

What it did: group 2 is at 2.1000 with a standard deviation of 6.338, and group 3 is at 2.1007 with 6.325. That's a ten-thousandth of a standard deviation apart. The six points of that clear population are each shared about 41 to 59 between the copies, no point has label 2, and the log names no duplicate.

A smaller case is 33, 37, 42, 46, 46, 50, 57, 63, 350 and 650, with exactly five groups. It gives 42.840 ± 6.316 and 42.833 ± 6.316. The bug is rare: 28 of 200,000 such small, crowded fits had two groups whose centers and widths agreed to a hundredth of a width. Neither case shows it if the range starts at 1.

### For the owner to decide
README.md or NOTES.md allows each of these, so I don't count them as bugs. But each could hurt a user.

- **Three wild points can still merge populations.** GRID and then (9999, 0), (9999, 1) and (0, 9999) sets nothing aside. Two populations merge at (0, 5), and a group sits at (6666, 3333), where there's no point. One code for "missing" in two columns is enough for this.
- **A far population and a wild point share one fate.** Add (1000, 1000), (1001, 1000), (999, 1000), (1000, 1001) and (1000, 999) to GRID, and there are four groups, rightly. Then add (9999, 0): it's kept, and two populations merge at (201, 0). Add (1e12, 1e12) in its place, and the real population is set aside with it.
- **A column that's mostly one value has no protection.** With 95 zeros and then 1, 2, 3, 4 and 9999, nothing is set aside, and the one group is at 100.09. That follows from the rule, but isn't in README.md's list of its limits.
- **The listed limits do bite.** GRID and then (9999, i % 5), for i from 0 to 8, gives two groups, one at (1530, 0), where eight such points give the right three. GRID and (9999, 0) at 99% gives a group at (135, 3). The nine values 1, 2, 3, 4, 101, 102, 103, 104 and 9999 give one at 2081.
- **A population that meets `min_percent` can lose its group too.** I drew two populations of 100 points in 5 dimensions, 15 standard deviations apart in the first. With drawn random numbers, full gave one group in 16 of 100 trials at 50%, in 3 at 45% and in none at 40%. The other shapes are alike. README.md says that a search can miss the best fit, but its warning on the option is only about populations below the percentage.
- **A yes-or-no column can hide clear populations.** Give GRID a third coordinate, which is 1 for its second patch and 0 elsewhere. One group wins, even with all four shapes listed. With full alone, a 1 at point 3 and 0 elsewhere does the same.
- **The open question in NOTES.md shows in real answers.** On 1 to 95, 501 to 505 and two 9999s, at 5%, a group of 5 is returned, though 5% of the 102 points rounds up to 6.
- **Units can renumber the labels.** In 191 of 40,000 generated fits, a change of units made another attempt win, which divided the points in the same way but gave other labels. Rule 6 lets rounding decide such a tie. With `tolerance: 0`, rounding also decides which fits converge, so units can change even the number of groups.

### What I tried
- The ticket's cases 1, 3, 4 (at 5%), 5 and 6, through a separate caller. They gave the ticket's answers.
- 40,000 generated fits, each in two sets of units. They had repeated, whole, mirrored, heavy-tailed and nearly flat points, scales from 1e-125 to 1e125, wild values up to 1.7e308, any list of shapes, and the edges of the options. I checked the probabilities and likelihoods against the textbook's formulas, with distances worked to 60 digits, and also the scores, winners, labels, group sizes and far points. There was no panic or NaN. The formulas disagreed only for points that were offset by 1.7e9, where an F64 has few digits left for a thin group's center.
- 6,000 samples from 2 to 6 known populations, with and without wild values, strays and `min_percent`. Populations merged in 23 of about 1,200 with strays, in 3 with `min_percent` at 50, and in no other.
- 250,000 small samples with too many groups, looking for copies.
- A million points that were sorted, reversed, mostly tied or on a line; 100 groups on 75 points; and a billion restarts. None took more than a few seconds.

## 2027-01-07, at 01dc72a
I found one new bug. The code hasn't changed since the review above, so its two are still open. That review mostly asked whether an answer is sound, so I asked whether it's the known answer, where populations differ in width or the dimensions are many. The options and random numbers are as above, except that repeated trials draw their random numbers.

### Bugs
**1. Two clear populations are merged if a third is much wider, even in one dimension, and more starts hardly help.**

Input: one dimension, on 1, 2, ..., 10, then 101, 102, ..., 110, and then 10000, 11000, ..., 19000.

Right answer: three groups, at 5.5, 105.5 and 14500, with a score of 379.724 by the textbook's formula. The first two are 35 standard deviations apart, and nothing is wild, flat or too few. They each get their group if the third population is left out, or is 10000, 10001, ..., 10009.

What it did: two groups, with a score of 456.137 and an empty log. One is at 55.5, where there's no point. It's the same with 1,000 starts, and with all four shapes listed. Asking for exactly three groups keeps the merged one, and cuts the wide population in two.

Normal samples do the same. This one has 100 points each from 10 ± 1, 20 ± 1 and 1000 ± 100:

```stet
var rng = random.new(1)
kinds = [(10.0, 1.0), (20.0, 1.0), (1000.0, 100.0)]
points: List<List<F64>> = List.filled_by(300, i => [kinds[i % 3].0 + kinds[i % 3].1 * rng.normal()])
```

Its three populations score 2409.703. I got two groups, one at 15.027 ± 5.075, with 2820.834, even from 1,000 starts. Trying 1 to 8 groups parts the two, but returns seven groups, with 2459.922.

README.md says that a search can miss the best fit, and that more starts may find a better one. I count this as a bug all the same, since it's the usual result on plain data, such as weights or prices whose spread grows with their size.

| Sample | Trials in which the first two merged |
|-|-|
| As above | 188 of 200 |
| With 100 starts | 72 of 100 |
| With 3,000 points | 100 of 100 |
| With the third at 300 ± 50 | 180 of 200 |
| Two dimensions, at (10, 10), (20, 20) and (1000, 1000), each ± 10% | 169 of 200 |

### For the owner to decide
README.md or NOTES.md allows each of these, but each could hurt a user.

- **With many dimensions, most of a sample can be set aside.** A point only has to be far in one, and the far points are too few for a full group unless they outnumber the dimensions. On 150 points in 1,000 skewed dimensions, each value `exp(1.5 * rng.normal())`, 123 to 139 were set aside in each of 20 trials. Whole populations go too. I took 200 round points in 200 dimensions, and moved eight lots of 15 by 100 standard deviations, each in 25 dimensions of its own. Diagonal, with 1 to 12 groups, set all 120 aside and gave one group. With the option off, it gave the right nine. README.md's limits are only about wild points that are kept.
- **Dimensions that are just noise hide clear populations.** I drew 1,500 points from three populations that are 100 standard deviations apart in the first dimension, and alike in the others. In 20 trials each, the default gave three groups 18 times in 10 dimensions, 4 times in 20 and never in 30, where it always gave one. The penalty isn't the reason: in one such sample, the populations score 140,653 and the answer 144,215. With all four shapes, 6 of 20 trials gave three groups in 30 dimensions.
- **A shared shape takes the steps of a rounded scale for populations.** Ratings of 1 to 5, given 15, 115, 240, 115 and 15 times, are one group by default. List either shared shape too, and four groups win, at 1.885, 3, 4 and 5. Two clear populations with such a rating as their second coordinate gave 7 or 8 groups in all of 20 trials, with all four shapes and 1 to 8 groups.
- **Shared invents groups when the points barely outnumber the dimensions.** One population of 12 points in 10 dimensions came back as two shared groups in 139 of 200 trials, with all four shapes listed.
- **A repeated value drags a real group away.** Ten zeros, then 45 to 55 and 95 to 105, give groups at 26.46 and 100.01. The zeros can't have a group, since it would be flat, and they aren't far. Zeros are common in spending or rainfall.
- **Populations that are thin beside the whole sample all merge.** 1 to 10, 101 to 110 and then 1e12 + 10000 i, for i from 0 to 9, give one group at 3.3e11. NOTES.md has the limit of a billionth, but README.md doesn't.
- **Diagonal answers need memory for whole matrices.** Three groups from 60 points took 0.6 GB in 5,000 dimensions, 2.4 GB in 10,000 and 9.5 GB in 20,000, where the points take 10 MB. At that rate 50,000 would need 60 GB, which I didn't try.

### What I tried
- A separate project that adds the package with `stet add`, as README.md says. On the 300 points above, its development and optimized builds printed the same answers.
- Known answers that came out right, or mostly so: 10, 20 and 36 populations on a lattice, two with one center, thin parallel ones on a slant under full, and 20 points beside 20,000.
- 145,000 crowded fits of whole numbers under every shape, each also in other units that change no digits. None of the 15,000 without symmetry changed its labels or its log. 26 of the 130,000 mirrored or twice-copied samples did, which I took for rule 6's exception for ties in the points.
- 1,500 nearly flat samples in 6 to 60 dimensions, with scales from 1e-100 to 1e100 and wild values up to 1.7e308. There was no panic, and the probabilities added up to 1. The 1,018 with points set aside had exactly the attempts of their kept points.
- Times as two populations move from 10 to 1,000 standard deviations apart. An iteration slows by about 2.5 times near 38, and by no more.
- The demo, README.md's times for 10,000 points, and NOTES.md's rates of an extra group on 30 points. They're about as stated.
