// Times the diagonal shapes with and without wild values. An ordinary test's clock is simulated.

import gmm { Options, Selection, Shape }
import random
import /tests/samples { numbers }
import ./helpers { check, noisy_table }

// Three populations, which are 2 apart in every dimension, and spread evenly over a width of 1.
fn populations(size: Size, dimensions: Size) -> List<List<F64>> {
  noisy_table(size, dimensions, (at, _) => 2.0 * F64(at % 3))
}

fn timed_fit(points: [List<F64>], shapes: [Shape]) -> (Selection, Duration) {
  start = Clock.monotonic()
  found = gmm.fit(points, 1, 4, numbers, Options { shapes })
  (found, Clock.monotonic() - start)
}

// Returns the fit of the wild points. Other scripts run beside this one, so it's given three tries.
fn fit_in_time(clean: [List<F64>], wild: [List<F64>], shapes: [Shape]) -> Selection {
  for _ in 0..3 {
    (_, usual) = timed_fit(clean, shapes)
    (found, taken) = timed_fit(wild, shapes)
    Console.print("{clean.size} by {clean[0].size}: {usual} without wild values, and {taken} with")
    if taken <= usual * 3 { return found }
  }

  panic("expected that wild values take at most three times as long")
}

fn try_one_wild_value() {
  clean = populations(150, 3000)
  var wild = copy clean
  wild[0][0] = 9999.0
  found = fit_in_time(clean, wild, [:diagonal])
  check(found.set_aside == [0], "the wild point is set aside")
  check(found.groups.size == 3, "the other points make three groups")
  check(found.memberships[0].probabilities.size == 3, "the wild point has a membership")
}

// From one row to a tenth of them get wild values of any size, in any columns.
fn try_drawn_values(edit rng: random.Rng, size: Size, dimensions: Size) {
  clean = populations(size, dimensions)
  for rows in [1, size / 10] {
    var wild = copy clean
    for _ in 0..rows {
      wild[rng.below(size)][rng.below(dimensions)] =
        (1.0 + rng.float()) * 10.0.powi(3 + rng.below(300))
    }

    var shapes: List<Shape> = [:diagonal, :shared_diagonal]
    rng.shuffle(edit shapes)
    shapes.truncate(1 + rng.below(2))
    check(not fit_in_time(clean, wild, shapes).set_aside.is_empty(), "wild points are set aside")
  }
}

fn main() {
  var rng = random.new(1)
  for (size, dimensions) in [(200, 50), (200, 800), (20, 2000)] {
    try_drawn_values(edit rng, size, dimensions)
  }

  try_one_wild_value()
}
