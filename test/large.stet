// Sizes that are too slow for an ordinary test, where rounding has the most room to build up.

import gmm { Options, Shape }
import random
import ./helpers { check }

fn main() {
  var rng = random.new(1)
  numbers = List.filled_by(6, _ => rng.float())
  options = Options { starts: 2, tolerance: 1e-4, max_restarts: 1 }

  many = List.filled_by(300_000, at => List.filled_by(2, _ => F64(at % 2) * 4.0 + rng.normal()))
  check(gmm.fit(many, 1, 3, numbers, options).groups.size == 2, "many points make two groups")

  var coded = copy many
  for at in 0..coded.size by 10 { coded[at][1] = 1e300 }
  cleaned = gmm.fit(coded, 1, 3, numbers, options)
  check(cleaned.set_aside.size == 30_000, "a code in a tenth of a column is set aside")
  check(cleaned.groups.size == 2, "the other points make two groups")

  var distant = copy many
  for at in 0..distant.size by 25 { distant[at][1] += 1e3 }
  for (min_percent, groups, set_aside) in [(4, 3, 0), (5, 2, 12_000), (96, 1, 12_000)] {
    sized = gmm.fit(distant, 1, 3, numbers, Options { starts: 2, tolerance: 1e-4, min_percent })
    check(sized.groups.size == groups, "{min_percent}% leaves {groups} groups")
    check(sized.set_aside.size == set_aside, "{min_percent}% sets {set_aside} far points aside")
  }

  wide = List.filled_by(4_000, at => List.filled_by(50, _ => F64(at % 2) * 4.0 + rng.normal()))
  check(gmm.fit(wide, 1, 3, numbers, options).groups.size == 2, "many dimensions make two groups")

  all_shapes = Options { ..options, shapes: Shape.all }
  round = gmm.fit(coded, 1, 3, numbers, all_shapes)
  check(round.groups.size == 2, "the shapes agree on two groups")
  check(
    round.attempts[round.winner].shape == :shared_diagonal,
    "round groups get the simplest shape",
  )

  few = List.filled_by(60, at => List.filled_by(1_000, _ => F64(at % 2) * 4.0 + rng.normal()))
  diagonal = gmm.fit(few, 1, 3, numbers, all_shapes)
  check(diagonal.skipped.size == 2, "full and shared can't take fewer points than dimensions")
  check(diagonal.groups.size == 2, "the diagonal shapes find two groups among them")

  repeated: List<List<F64>> =
    List.filled_by(1_000_000, at => [if at % 4 == 0 { rng.normal() } else { 9.1 }])
  found = gmm.fit(repeated, 2, 2, numbers, options)
  check(found.groups.size == 1, "a group on many copies of one point is removed")
  check(found.attempts[found.winner].collapses[0].cause == :flat(0), "it's logged as flat")
}
