# Notes

## Open questions
- **May rounding in a group that's all but flat be an exception to rule 6?** Such a group's shares are only good to about four digits. If a total then lies that near a limit, such as 3.5 points where 4 are needed, a change of units can change which groups collapse. In the one case that's known, the points are divided alike, but the log and the order of the groups differ. Ruling it out would take more digits than an F64 has, so it's left.
- **Should far points still be judged as a full group when only diagonal shapes are listed?** Rule 14 clashes with the rule for far points when they outnumber the dimensions, since only a whole covariance can say whether they're flat. The ticket says to leave that rule as it is, so there it wins. With 2,400 wild values among 3,000 points in 2,000 dimensions, judging them took under 3 s, beside 20 s for a search of 1 to 4 groups, but 0.3 s for one start of one group.

## Rules that must always hold
1. Each point that I pass gets exactly one label: its most probable group, and the earliest of them in a tie.
2. A point's membership probabilities add up to 1, and are those of the mixture that I'm given.
3. The winner converged, and no fit of any shape that converged has a better score.
4. A group that collapses is restarted or removed, and the log says so. No group goes missing silently, and I'm never given a collapsed one. No two groups that I'm given are duplicates, under any shape, even after restarts, and even if they're almost flat.
5. A fit's score is its real likelihood on the points that were kept, with its shape's penalty for the groups that it really has.
6. The same points and random numbers give the same answer. My units may get the input refused, but never change the groups or their shape, unless rounding decides a tie between scores, or in the points themselves, as on a grid.
7. Input that can't be fitted is refused with the reason. I never get a NaN or a crash.
8. The groups, the attempts, the winner and the kept points' memberships are exactly what I'd get by passing only the points that were kept, with `set_aside_far_points` off.
9. No point is left out of the fit unless it's listed in `set_aside`.
10. Every fit has the shape that it names, even just after a restart.
11. A shape's attempts are exactly what it gives when listed alone, on the kept points, with setting aside off.
12. No group that I'm given has fewer points than `min_points`, or than `min_percent` of the points that were kept, rounded up.
13. My units never decide which of two equally heavy groups is cut.
14. If I list only diagonal shapes, a wild value never multiplies the time, however many dimensions there are.

## Other rules
- Points, dimensions, groups and attempts are numbered from 0, and iterations from 1.
- The winner may have fewer groups than the range asks for. A fit that lost some competes with those that it has left, and can beat one that kept them all.
- Full and shared can't take points that are flat as a whole, even if they're sound groups on a slanted line, a few million of their widths apart.
- By default a full group needs only enough points to span the dimensions. So one population of 30 points in 2 dimensions gets an extra group about 1 time in 6, or 1 in 4 with all four shapes listed.
- If scores tie, the earlier attempt wins: the shape that's listed first, then the lower starting count, and then the earlier start.
- A group's number of points is the sum of its shares, rounded to the nearest whole number. For a group that's returned, those are its probabilities in `memberships`, for the points that were kept.
- A group is flat if, in some direction, it's thinner than about a billionth of the standard deviation of all the points that were kept, or about a millionth of its own, or about 4e-16 of the points' mean, which their own rounding could explain. The points as a whole are held to the same rule.
- A group is only a duplicate of an earlier one that hasn't itself collapsed in that iteration. Their centers are compared as I'd be given them, rounded to F64s in my units.
- A restart cuts the heaviest group in two, across its widest dimension, or the earliest of them in a tie. If the halves would be flat, they keep that group's covariance.
- Weights that differ from the greatest by less than a billionth of it are tied with it, and a restart cuts the lowest id among them. That includes the halves from earlier restarts in the same iteration.
- Under a shared shape, a restart cuts by the shared covariance. The narrower halves are then averaged with the other groups by weight, so that all share one again.
- If every group collapses at once, the first is restarted over all the points, whatever `max_restarts` says. So a mixture is never empty.
- A count above the number of points isn't refused. Its extra groups collapse and are removed.
- An odd start makes no use of its random numbers if the gaps alone give enough groups, so those starts of a count repeat each other.
- No gap is cut that would leave a side with only one value in that dimension, such as a single stray or every "yes".
- A count gets the same starting guesses whatever range it's part of. Spare random numbers aren't used, but have to be in range too.
- Convergence compares two iterations, so nothing converges with `max_iterations: 1`. When nothing converges, the failure carries all the attempts and their logs, but not the points that were set aside or the shapes that were skipped.
- A dimension whose kept values span less than 1e-130 or more than 1e130 is refused, since its variances might not fit in an F64.
- A constant dimension or an extreme scale is named before too few points, under every shape.
- The rule for far points applies once, so each lot is judged as a whole.
- Distances from the middle are compared as F64s, with no slack. So rounding can decide for a decimal that's exactly 10 widths out on paper.
- A point that's very far out goes to the group that's widest in its direction, even if only by rounding. Among groups that are exactly as wide, it goes to the nearest.
