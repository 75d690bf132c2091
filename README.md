# gmm

This Stet package finds the populations that are mixed together in a set of measurements, such as the kinds of fish in a catch, from their lengths and weights. You give it the points. It tells you how many groups there are, where each one lies and how wide it is, and how likely each point is to belong to each group. The groups may overlap.

Each group is a bell, so the answer is a Gaussian mixture. The package fits one by expectation-maximization for each count of groups that you ask for, and recovers when a group collapses. It returns the fit with the best score, which is the Bayesian information criterion (BIC). That rewards a close fit, and has a penalty for complexity.

Read [Limits](#limits) before you rely on an answer. The rules about the labels, the winner and the log are [proved](#whats-proved), but the arithmetic is [only tested](#whats-only-tested).

## A first fit
Make a project and add the package to it, where DIR is the path of this folder:

```sh
stet new first tool empty
cd first
stet add DIR local/gmm
```

Put this in src/main.stet:

```stet
import random
import local/gmm

fn rounded(values: [F64]) -> Text { values.map(x => x.to_fixed(2)).join(", ") }

fn main() {
  var rng = random.new(1)

  // Two populations, around (0, 0) and (4, 0).
  points: List<List<F64>> = List.filled_by(200, i => {
    [4.0 * F64(i % 2) + rng.normal(), rng.normal()]
  })

  // Try 1 to 4 groups. That takes 4 random numbers for each of the 5 starts.
  found = gmm.fit(points, 1, 4, List.filled_by(4 * 5, _ => rng.float()))

  for label, group in found.groups {
    Console.print("group {label} weighs {group.weight.to_fixed(2)}, at ({rounded(group.center)})")
  }

  first = found.memberships[0]
  probability = first.probabilities[first.label]
  Console.print("point 0 is in group {first.label}, with probability {probability.to_fixed(4)}")
}
```

Then `stet run` prints:

```text
group 0 weighs 0.48, at (4.10, 0.00)
group 1 weighs 0.52, at (0.00, -0.11)
point 0 is in group 1, with probability 0.9998
```

demo/main.stet is a longer example, which also prints the scores and the log of collapses. Run it from this folder with `stet run demo/main.stet`.

## What you pass
The call is `gmm.fit(points, min_groups, max_groups, random_numbers, options)`. Each point is a list of coordinates, and all have to be of one size. The call needs `max_groups * starts` random numbers, each at least 0 and less than 1. It has no other source of chance. The options can be left out, or given as in `gmm.Options { starts: 10 }`.

| Option | Default | Meaning |
|-|-|-|
| `starts` | 5 | This many starting guesses are tried for each count. It has to be at least 1. |
| `tolerance` | 1e-6 | A fit has converged once an iteration with no collapse changes the mean log-likelihood by no more than this, and leaves no group about to collapse. |
| `max_iterations` | 1000 | A fit that hasn't converged by then is reported, but can't win. |
| `min_points` | 0 | A group with fewer points has collapsed. It always needs the least that its shape allows, as below. |
| `min_percent` | 0 | This is like `min_points`, but is a whole percentage of your points, from 0 to 100. It's rounded up, so 7% of 80 points is 6. If you give both options, the larger number applies. Either keeps a few strays from winning a group. |
| `max_restarts` | 2 | Each group is restarted up to this many times in one fit. If it collapses again, it's removed. |
| `set_aside_far_points` | true | If this is on, wild points are left out of the fit, by the rule below. |
| `shapes` | `[:full]` | These shapes of group compete. An empty list or a repeat is refused. |

## What you get
`fit` returns a `gmm.Selection`, with these fields:

| Field | What it holds |
|-|-|
| `groups` | The winning mixture: each group's `weight`, `center` and `covariance` in your units, and the `id` that the log calls it by. |
| `memberships` | For each point, its `probabilities` for the groups and its `label`, which is a position in `groups`. |
| `attempts` | Every fit that was tried, by shape as listed, then count, then start: its `shape`, `score` (lower is better), `log_likelihood`, whether it `converged`, its `iterations`, its `starting_groups` and final `groups`, and its log of `collapses`. |
| `winner` | The winning fit's position in `attempts`. |
| `ranking` | For each shape and final number of groups, the position of the best attempt that converged, if any did. It runs from the best score to the worst, and ties go to the earlier attempt. |
| `set_aside` | The positions of the points that were left out of the fit, in rising order. |
| `skipped` | Each listed `shape` that can't take the points, with its `reason`. |

It fails with a `gmm.Problem`, which prints as a sentence, if the input is malformed, if no listed shape can take the points, or if no fit converges.

## Collapses
A group collapses when it has too few points, or goes flat by shrinking onto a point, a line or a plane. It also collapses if it's a duplicate. It's then restarted as half of the heaviest group, or removed. So the winner can have fewer than `min_groups` groups.

Under every shape, a group is a `duplicate` if its center is within a hundredth of a standard deviation of an earlier group's, measured by that earlier group, and its standard deviation in every direction is within a hundredth of that group's.

## The search
Each count of groups is fitted from several starting guesses, or starts. Starts are numbered from 0, and make two kinds of guess:

- **Even starts** draw a point for each group to grow from, which is its seed. The seeds are far apart, in the standard deviations of the whole sample.
- **Odd starts** first cut the points at clear gaps, the clearest first. A gap is clear if two bells explain one dimension of one part better than one bell does. Each part is judged at its own scale, so a wide population or a noisy dimension doesn't hide a gap. If there are more groups than parts, the rest are seeded within the parts. With no clear gap, they're like even starts.

On 100 points each from 10 ± 1, 20 ± 1 and 1000 ± 100, the defaults found the three populations in 99% of trials. On 1,500 points from three that differ in one dimension of 30, they did in all of 20.

## Shapes
A full covariance for each group can cost more than a modest sample can pay for. To let simpler ones compete, pass `gmm.Options { shapes: [:full, :diagonal, :shared, :shared_diagonal] }`. For k groups in d dimensions:

| Shape | Covariance | Its parameters in the penalty | Least points in a group | It helps when |
|-|-|-|-|-|
| `full` | Each group's own | k·d(d+1)/2 | d + 1 | Groups are tilted in different ways, and each has many more points than dimensions. |
| `diagonal` | Each group's own variances, and exactly 0 elsewhere | k·d | 2 | Groups differ in width, and the dimensions are about independent within each. |
| `shared` | One for all: the groups' own, averaged by weight | d(d+1)/2 | 2 | Groups are tilted alike, even if one is small or always reads the same in some dimension. |
| `shared_diagonal` | That average's variances, and exactly 0 elsewhere | d | 2 | Groups are alike and not tilted, or there are very few points for the dimensions. |

On 150 points from three round populations in 10 dimensions, full alone found three groups in none of 100 trials, and the four shapes together in all of them. Every shape gets the same starting guesses, and covariances always come back as whole matrices.

Flatness is judged on the covariance that the shape gives. So a diagonal group may lie on a slanted line, and under a shared shape, a group may be flat by itself. A group with too few points is left out of the average, and if the average is flat, the groups in it all collapse.

Every shape needs enough points for one group, and no dimension that's constant or extreme in scale. Full and shared also need more points than dimensions, and no dimension that follows from the others. A shape that can't take the points is skipped. If all are, the input is refused with the first one's reason.

## Wild points
A wild value, such as 9999 for "missing", could drag a group away or merge clear populations. So such points are set aside:

1. In each dimension, put the n values in order, and leave out n / 10 of them, rounded down, at each end. The rest are the *middle*, whose width is its highest value less its lowest.
2. A point is *far* if, in any dimension, it lies more than 10 widths below or above the middle. A middle with no width makes no point far. This is worked out once, on all the points.
3. The far points are set aside, all together, if alone they're too few or flat for a full group, and some listed shape would take the other points. Both lots are judged at any scale. Otherwise nothing is set aside.
4. If the points that are kept are extreme in scale, they're refused.

All shapes are fitted to the same points, so a far population that's too small for a full group is set aside under every shape.

You then get just what the other points would give with the option off, so those in `set_aside` don't count toward a likelihood, a penalty, a weight or a group's number of points. Each still has its membership in its own position, with the returned mixture's probabilities, however far out it lies. Malformed input is refused first, with the points numbered as you passed them.

In step 3, `min_percent` is taken of all the points that you passed. In the fit, it's taken of those that were kept.

## Speed
An iteration takes time in proportion to points × groups × dimensions², on one core, or to points × groups × dimensions for the diagonal shapes. With the defaults and 1 to 8 groups, bench/main.stet took 1 s for 10,000 points in 2 dimensions, 70 s for 100,000 in 10, and 8 minutes and 200 MB for a million in 3. Counts above the true one converge slowly, so a looser `tolerance` or a narrower range saves the most. Each listed shape adds its own time: on 10,000 points in 10 dimensions, full took 9 s, shared 7 s, and each diagonal shape 2 s.

Setting a few points aside adds little time under the diagonal shapes, however many dimensions there are. A wild value that's kept changes the fit, and so how many iterations it takes.

## Limits
### Populations can be merged
The winner is the best fit that was found, which isn't always the best there is. More starts may find a better one.
- Narrow populations can be merged if a much wider one overlaps them. With 10 ± 1 and 20 ± 1 beside 1000 ± 400, the three were found in 86% of trials, and beside 1000 ± 1000 in 12%.
- Gaps are only sought along your dimensions. Noise can hide populations that overlap in every one of them, and are only apart on a slant.
- With `starts: 1`, no start looks for gaps.
- A population that always has one value in some column can be merged with another under full and diagonal, since its group would be flat.
- A real population that's smaller than `min_points` or `min_percent` loses its group, just as strays do.

### Groups can be invented
- The shared shapes can take the steps of a rating or of a yes/no column for groups. With a yes/no column and all four shapes listed, three populations gave five groups in 20 of 20 trials, where full alone gave three.
- Listing all four shapes also invents groups when the points barely outnumber the dimensions.
- In a small sample, a few points that line up by chance can win a group of their own, unless you raise `min_points`. One population of 30 points in 2 dimensions gets an extra group about 1 time in 6, or 1 in 4 with all four shapes listed.
- Groups that are just too unlike to be duplicates can come back, when you ask for more groups than there are populations.

### Real points can be set aside
This happens above all when there are many dimensions, since a point only has to be far in one, and the far points are too few for a full group unless they outnumber the dimensions. Of 150 skewed points in 1,000 dimensions, about 130 were set aside. In 200 dimensions, so were eight whole populations of 15. For such data, turn the option off with `gmm.Options { set_aside_far_points: false }`, and otherwise look at what `set_aside` lists.

### Wild points can be kept
A wild value that the rule keeps can still merge populations.
- Nothing is set aside among fewer than 10 points.
- Nothing is set aside when the far points together could make a full group. That lets a small population that's far away keep its group, but in one dimension, two different wild values can be enough. Raising `min_points` above their number, or `min_percent` above their percentage, sets them aside.
- Nothing is set aside when the other points would be too few, as they always are with `min_percent` at 100.
- A code that fills more than a tenth of a column isn't far.

### Rounding and scale
- Points count as following a line or a plane if they lie within about a millionth of their width from it, even where that's because tight groups are very far apart. Full and shared can't take such points.
- A dimension is extreme in scale if its kept values span less than 1e-130 or more than 1e130. It's refused, since its variances might not fit in an F64.
- Rounding in a group that's all but flat may change a collapse when your units change, and with it the log and the order of the groups. Rounding may also decide a tie between scores, or in the points themselves, as on a grid.

### Time and memory
- Far points that outnumber the dimensions are still judged as a full group, even if you list only diagonal shapes. That costs about one iteration of a full group on them, which was under 3 s for 2,400 far points in 2,000 dimensions.
- Diagonal answers still need memory for whole matrices, which was 1.5 GB for three groups in 8,000 dimensions.

## What's proved
These hold for every call of `fit` that doesn't panic. They rest on three things that are only tested: the formulas for fitting groups and for probabilities and likelihoods, the conversion to and from your units, and the judgment of what's flat.

- **Labels.** Each point that you pass gets one label. It's the group with the highest of the point's probabilities, and the earliest in a tie.
- **No point is left out unless it's listed.** The groups, the attempts, the winner, the ranking, the skipped shapes and the other points' memberships are exactly what the points that aren't in `set_aside` give alone, with the option off.
- **What's set aside.** With the option on, the points that were found to be far are all set aside if they're too few or flat for a full group, and some listed shape would take the others. Otherwise none is. Here `min_percent` is taken of all your points. Setting points aside never leaves the rest to be refused as too few or flat. Finding which points are far, and judging a lot whose scale is extreme, are only tested.
- **A point that's set aside** has its membership in its own position, worked out from that point and the groups that you get.
- **Malformed input** is never fitted: no points or coordinates, unequal sizes, a coordinate that isn't finite, a bad range of counts, a list of shapes that's empty or has a repeat, or random numbers that are too few or out of range. A refusal for one of those reasons names a fault that's really there, with the points numbered as you passed them. The refusals for too few points, a flat dimension and an extreme scale are only tested, so it isn't proved that sound input is accepted.

The rest are about the points that were kept. That your counts, random numbers and options all reach the search unchanged is only tested.

- **Attempts.** Unless the input is refused, every start of every count is run on those points, for each listed shape that can take them, and reported in order, even if none converges. Under every shape, start `s` is given `random_numbers[g * starts + s]` for its group `g`. Finding the gaps, and turning them and those numbers into a starting guess, are only tested.
- **Shapes don't affect each other.** In an answer, a shape's attempts are exactly those that it gives when it's listed alone, with setting aside off.
- **Skipped shapes.** `skipped` has just the listed shapes that found the points too few or flat as a whole, in order, each with its own reason. That the finding is right, and which reason you get if all are skipped, are only tested.
- **Every fit has its shape,** in every iteration, even just after a restart. A diagonal covariance is 0 off its diagonal, and a shared one is the same for every group. That the shared one is the average by weight is only tested.
- **The ranking** has the best attempt that converged for each shape and final number of groups, and no other. It runs from the best score to the worst, and all ties go to the earlier attempt.
- **The winner** converged. No attempt of any shape that converged has a lower score, and a tie goes to the earliest. The failure "no fit converged" only comes when none did.
- **Convergence.** An attempt that converged had no collapse in its last iteration, and that iteration changed the log-likelihood by no more than the tolerance allows. Any other attempt ran for `max_iterations`. That a fit stops as soon as it can is only tested.
- **Scores.** Each attempt's score is the BIC of its `log_likelihood`, with its shape's penalty for the groups that it has left.
- **One mixture.** The groups, the probabilities and the winner's log-likelihood are all worked out from the mixture that the winning attempt ended with.
- **No group is too small.** Each returned group's probabilities add up, to the nearest whole number, to at least `min_points`, `min_percent` of the points that were kept, and the least for its shape.
- **No collapsed group is returned.** None was judged to be flat, and one more iteration would find no collapse.
- **No duplicates.** Each returned group was compared with every earlier one, and none was judged a duplicate, under any shape, even after restarts. That the judgment follows the rule above is only tested.
- **The log.** Each collapse that's found, in any iteration of any attempt, is in the log that you get, with its iteration, group and cause. Refitting never logs a group that wasn't found to have collapsed. Finding a collapse, and choosing between a restart and a removal, are only tested.
- **The group that a restart cuts** has the lowest id among those that are tied with the greatest weight, counting the halves from earlier restarts. That weights tie when they're within a billionth of the greatest, and that this keeps your units from choosing, are only tested.
- **No group goes missing.** Each attempt ends with at least one group, and with as many as it started with, less the removals in its log. The returned groups' ids are those that the winner started with, in order, less those that its log removes.

It's checked on every call that each probability is between 0 and 1, and that each score is finite.

## What's only tested
Tests check these on many inputs, along with the jobs named above, but nothing proves them.
- The iterations, probabilities, likelihood and score agree with a separate version of the textbook's formulas, in up to five dimensions for full, and three for the other shapes. Every start's score is compared, and not just the winner's. A point's probabilities add up to 1, and so do the weights.
- The same input gives the same answer. A change of units leaves the labels, the weights and the log alone, apart from the cases of rounding under [Limits](#rounding-and-scale). With far points and any list of shapes, it changes neither what's set aside, the winner nor the labels, though it may get the input refused.
- When nothing is set aside, `min_percent` gives exactly the answer that its number does as `min_points`.
- Shapes that amount to the same model, with one group or in one dimension, tie exactly.
- Known populations are recovered, and in one dimension, a stray point doesn't merge them, even with the option off.
- Clear populations are found when their widths differ by up to a million times, and when all the dimensions but one are noise. A count gets the same guesses in any range.
- The far points are those that a separate version of the rule finds, and a code in up to a tenth of a column changes no group.
- Under the diagonal shapes, a fit that sets aside fewer wild points than it has dimensions takes at most three times as long as one without them, in up to 3,000 dimensions.
- The probabilities of a point that's set aside agree with the textbook's formula, and aren't NaN even at the largest F64.
- The duplicates are those that a separate version of the rule finds in your units, even among groups that are all but flat.
- Odd input is fitted soundly or refused, with no crash and no NaN. It isn't proved that `fit` never panics.

## Changing the package
gmm.stet is the interface, and NOTES.md has the rules that every change has to keep. The private modules are in fitting/:

| Job | Modules |
|-|-|
| Checking the input | arguments checks the counts, random numbers and shapes. dataset checks the points and puts them in standard units, and far decides which are set aside. |
| Searching | search runs every start. gaps and seeding make the starting guesses. |
| Making one fit | attempt alternates between sharing, which shares the points among the groups, and refitting, which recovers from the collapses that bells finds. |
| Doing the arithmetic | gaussian has one bell, and matrix has the linear algebra. |
| Answering | ranking orders the attempts, and selection puts the answer together. mixture converts the groups to your units, and places the points that were set aside. |

A change has to pass `stet prove --thorough`, and then `stet test --thorough --scripts`.

| Where | What's there | How to run it |
|-|-|-|
| gmm.tests and tests/ | Tests of the public interface, with a file for each subject. They take their points from samples.stet, and their expectations from checks.tests. textbook.tests is a separate version of the formulas, which calls none of the package's code. | `stet test` |
| fitting/*.tests | Tests of the private module of the same name. | `stet test` |
| test/ | Scripts, which are built as programs, for input that's too large for a test or that has to be timed. Stet looks for them under this name. | `stet test --scripts` |
| slow/ | A script that's too slow to run on every change. | As its first lines say |
