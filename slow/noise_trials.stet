// Counts the trials that find three populations, which are 100 standard deviations apart in one
// dimension of 30. It's too slow for the gate, so run it after a change to the starting guesses:
//   stet build slow/noise_trials.stet -o tmp/noise_trials && tmp/noise_trials

import gmm
import random
import /tests/samples { has_populations }

fn finds_populations(edit rng: random.Rng) -> Bool {
  telling = rng.below(30)
  points = List.filled_by(1500, at => List.filled_by(30, i => {
    rng.normal() + (if i == telling { 100.0 * F64(at % 3) } else { 0.0 })
  }))

  has_populations(gmm.fit(points, 1, 4, List.filled_by(20, _ => rng.float())), 3)
}

fn main() -> u8 {
  var rng = random.new(1), successes = 0
  for _ in 0..20 { successes += Int(finds_populations(edit rng)) }
  Console.print("found the populations in {successes} of 20 trials, and needed 18")
  if successes >= 18 { 0 } else { 1 }
}
