# Notes

## Open questions
- **May the winner have fewer groups than the range asks for?** The spec lets a collapsed group be removed, and gives the win to the best score among the fits that converged. So today it may: such a fit competes with the groups that it has left.
- **What should happen to points that are flat as a whole,** as when one coordinate never varies, or is the sum of two others? No bell shape has a density there, so today they're refused, and the failure names the dimension to drop.

## Rules that must always hold
1. Each point gets exactly one label: its most probable group, and the earliest of them in a tie.
2. A point's membership probabilities add up to 1, and are those of the mixture that I'm given.
3. The winner converged, and no fit that converged has a better score.
4. A group that collapses is restarted or removed, and the log says so. No group goes missing silently, and I'm never given a collapsed one.
5. A fit's score is its real likelihood, with the penalty for the groups that it really has.
6. The same points and random numbers give the same answer, and the units that I measure in don't change the groups.
7. Input that can't be fitted is refused with the reason. I never get a NaN or a crash.
