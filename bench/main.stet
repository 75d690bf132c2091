// Times a search over 1 to 8 groups, on points that come from five overlapping ones.
// Its arguments are the number of points and the number of dimensions.

import gmm
import random

fn main() -> u8 {
  [size, dimensions] = Env.args().filter_map(arg => Size.of(try arg.to_int())) else {
    Log.line("usage: bench POINTS DIMENSIONS")
    return 2
  }

  var rng = random.new(1)
  centers = List.filled_by(5, _ => List.filled_by(dimensions, _ => 3.0 * rng.normal()))
  points = List.filled_by(size, i => centers[i % 5].map(x => x + rng.normal()))
  random_numbers = List.filled_by(8 * 5, _ => rng.float())

  start = Clock.monotonic()
  found = gmm.fit(points, 1, 8, random_numbers)
  elapsed = Clock.monotonic() - start

  iterations = found.attempts.sum(attempt => attempt.iterations)
  Console.print("{found.groups.size} groups, after {iterations} iterations in {elapsed}")
  0
}
