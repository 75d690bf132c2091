# Notes

## Rules that must always hold
1. Each point that I pass gets exactly one label: its most probable group, and the earliest of them in a tie.
2. A point's membership probabilities add up to 1, and are those of the mixture that I'm given.
3. The winner converged, and no fit of any shape that converged has a better score.
4. A group that collapses is restarted or removed, and the log says so. No group goes missing silently, and I'm never given a collapsed one. So none has fewer points than `min_points`, or than `min_percent` of the points that were kept, rounded up. And no two are duplicates, under any shape, even after restarts, and even if they're almost flat.
5. A fit's score is its real likelihood on the points that were kept, with its shape's penalty for the groups that it really has.
6. The same points and random numbers give the same answer. My units may get the input refused, but never change the groups or their shape, or decide which of two equally heavy groups is cut. The exception is rounding. It may decide a tie between scores, a tie in the points themselves, as on a grid, or a collapse where a group is all but flat.
7. Input that can't be fitted is refused with the reason. I never get a NaN or a crash.
8. No point is left out of the fit unless it's listed in `set_aside`. The groups, the attempts, the winner and the other points' memberships are exactly what I'd get by passing only those other points, with `set_aside_far_points` off.
9. Every fit has the shape that it names, even just after a restart.
10. A shape's attempts are exactly what it gives when listed alone, on the kept points, with setting aside off.
11. If I list only diagonal shapes, a wild value never multiplies the time, however many dimensions there are. The exception is far points that outnumber the dimensions, which are still judged as a full group, at that cost in time.

## Other rules
- Points, dimensions, groups and attempts are numbered from 0, and iterations from 1.
- A group's number of points is the sum of its shares of the points that were kept, rounded to the nearest whole number.
- A group is flat if, in some direction, it's thinner than about a billionth of the standard deviation of all the points that were kept, or about a millionth of its own, or about 4e-16 of the points' mean, which their own rounding could explain. The points as a whole are held to the same rule.
- A group is only a duplicate of an earlier one that hasn't itself collapsed in that iteration. Their centers are compared as I'd be given them, rounded to F64s in my units.
- A restart cuts a group across its widest dimension, or the earliest of them in a tie. If the halves would be flat, they keep that group's covariance.
- Under a shared shape, a restart cuts by the shared covariance. The narrower halves are then averaged with the other groups by weight, so that all have one covariance again.
- If every group collapses at once, the first is restarted over all the points, whatever `max_restarts` says. So a mixture is never empty.
- A count above the number of points isn't refused. Its extra groups collapse and are removed.
- An odd start makes no use of its random numbers if the gaps alone give enough groups, so those starts of a count repeat each other.
- No gap is cut that would leave a side with only one value in that dimension, such as a single stray or every "yes".
- Spare random numbers aren't used, but have to be in range too.
- Convergence compares two iterations, so nothing converges with `max_iterations: 1`. When nothing converges, the failure carries all the attempts and their logs, but not the points that were set aside or the shapes that were skipped.
- Input with several faults is refused for its range of counts first, then its random numbers, then its list of shapes, and then its points. A constant dimension or an extreme scale is named before too few points, under every shape.
- Distances from the middle are compared as F64s, with no slack. So rounding can decide for a decimal that's exactly 10 widths out on paper.
- A point that's very far out goes to the group that's widest in its direction, even if only by rounding. Among groups that are exactly as wide, it goes to the nearest.
