// Times a search over 1 to 8 groups, on points that come from five overlapping ones.
// Its arguments are the number of points, the number of dimensions, and any shapes to try.

import gmm { Options, Shape }
import random

fn main() -> u8 {
  [size, dimensions] = Env.args().filter_map(arg => Size.of(try arg.to_int())) else {
    Log.line("usage: bench POINTS DIMENSIONS [SHAPE...]")
    return 2
  }

  shapes = Shape.all.filter(shape => Env.args().any(arg => arg == shape.name))
  options = if shapes.is_empty() { Options {} } else { Options { shapes } }

  var rng = random.new(1)
  centers = List.filled_by(5, _ => List.filled_by(dimensions, _ => 3.0 * rng.normal()))
  points = List.filled_by(size, i => centers[i % 5].map(x => x + rng.normal()))
  random_numbers = List.filled_by(8 * 5, _ => rng.float())

  start = Clock.monotonic()
  found = gmm.fit(points, 1, 8, random_numbers, options)
  elapsed = Clock.monotonic() - start

  iterations = found.attempts.sum(attempt => attempt.iterations)
  Console.print("{found.groups.size} groups, after {iterations} iterations in {elapsed}")
  0
}
