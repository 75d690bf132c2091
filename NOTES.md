# Notes

## Open questions
- **May the winner have fewer groups than the range asks for?** The spec lets a collapsed group be removed, and gives the win to the best score among the fits that converged. So today it may: such a fit competes with the groups that it has left, and can beat one that kept them all. The alternative is to let only fits within the range win, and fail if there are none.
- **What should happen to points that are flat as a whole,** as when one coordinate never varies, or is the sum of two others? Today they're refused, and the failure names the dimension. That also refuses some sound groups: two round ones on a diagonal, a few million of their widths apart, such as GPS fixes from two continents. The alternative is to try anyway. That fits those, but it can also cut one population into 3 to 8 made-up groups, when a column is a rounded copy of another.
- **Should a wild value be set aside?** Today every point belongs to a group, so a stray one widens the group that takes it. One that's ten billion widths away or more, such as a code for "missing", can make every real group count as flat. The answer is then one group, with the collapses in the other attempts' logs, or a refusal. The alternative is to leave such points out of the fit.
- **Should `min_points` be higher by default?** Today it's the least that spans the dimensions. So one population of 30 points in 2 dimensions gets an extra group about 1 time in 6. With `min_points: 9` it's 1 in 20, but a real group of 8 is then lost.

## Rules that must always hold
1. Each point gets exactly one label: its most probable group, and the earliest of them in a tie.
2. A point's membership probabilities add up to 1, and are those of the mixture that I'm given.
3. The winner converged, and no fit that converged has a better score.
4. A group that collapses is restarted or removed, and the log says so. No group goes missing silently, and I'm never given a collapsed one, or the same one twice.
5. A fit's score is its real likelihood, with the penalty for the groups that it really has.
6. The same points and random numbers give the same answer, and the units that I measure in don't change the groups, unless rounding decides a tie between scores, or one in the points themselves, as on a grid.
7. Input that can't be fitted is refused with the reason. I never get a NaN or a crash.

## Other rules
- Points, dimensions, groups and attempts are numbered from 0, and iterations from 1.
- If scores tie, the earlier attempt wins: the lower starting count, and then the earlier start.
- A group's number of points is the sum of its shares, rounded to the nearest whole number. For a group that's returned, those are its probabilities in `memberships`.
- A group is flat if, in some direction, it's thinner than about a billionth of the standard deviation of all the points, or about a millionth of its own, or about 4e-16 of the points' mean, which their own rounding could explain. The points as a whole are held to the same rule.
- A restart cuts the heaviest group in two, across its widest dimension, or the earliest of them in a tie. If the halves would be flat, they keep that group's shape, and several such restarts at once could still make the same group twice.
- If every group collapses at once, the first is restarted over all the points, whatever `max_restarts` says. So a mixture is never empty.
- A count above the number of points isn't refused. Its extra groups collapse and are removed.
- A count gets the same starting guesses whatever range it's part of. Spare random numbers aren't used, but have to be in range too.
- Convergence compares two iterations, so nothing converges with `max_iterations: 1`. When nothing converges, the failure carries all the attempts and their logs.
- A dimension whose values span less than 1e-130 or more than 1e130 is refused, since its variances might not fit in an F64.
