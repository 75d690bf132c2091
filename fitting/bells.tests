import random
import /tests/textbook { Bell }
import ./helpers { unscaled }

// Each list of values belongs wholly to one group.
fn fit_on_line(groups: [List<F64>], shape: Shape, min_points: Size = 0) -> List<Outcome> {
  owners = List.filled_by(groups.size, id => groups[id].map(_ => id)).flat_map(ids => ids)
  shares = List.filled_by(groups.size, id => owners.map(owner => F64(Int(owner == id))))
  fit_bells(unscaled(groups.flat_map(values => values).map(x => [x])), shares, shape, min_points)
}

fn sound(center: F64, variance: F64) -> Outcome {
  :sound(Gaussian.new(unscaled([[0.0]]), [center], [[variance]]))
}

test "groups pool their covariances by weight, so one may be flat by itself" {
  groups: List<List<F64>> = [[-2.0, 2.0], List.filled(6, 9.0)]
  expect fit_on_line(groups, each(:shared, :shared_diagonal)) == [sound(0.0, 1.0), sound(9.0, 1.0)]
  expect fit_on_line(groups, each(:full, :diagonal)) == [sound(0.0, 4.0), :collapsed(:flat(0))]
}

test "a group with too few points is left out of the average" {
  expect fit_on_line([[0.0, 100.0], [4.0, 4.0, 6.0, 6.0]], :shared, 3)
    == [:collapsed(:too_few_points), sound(5.0, 1.0)]
  expect fit_on_line([[0.0], [1.0]], :shared) == List.filled(2, Outcome.collapsed(:too_few_points))
}

test "if the average is flat, the groups in it all collapse as flat" {
  expect fit_on_line([[0.0, 0.0], [5.0], [1.0, 1.0]], :shared)
    == [:collapsed(:flat(0)), :collapsed(:too_few_points), :collapsed(:flat(0))]
}

test "a group is a duplicate if its center is within a hundredth of a width of an earlier one" {
  gap = each(0.0, 0.0199, 0.0201)
  groups: List<List<F64>> = [[-2.0, 2.0], [8.0, 12.0], [gap - 2.0, gap + 2.0]]
  outcomes = fit_on_line(groups, each(Shape.all))
  expect outcomes[..2].all(outcome => outcome is :sound(_))
  expect (outcomes[2] == :collapsed(:duplicate)) == (gap < 0.02)
}

test "a duplicate's width is within a hundredth of the earlier group's, even if it's all but flat" {
  (ratio, is_alike) = each((0.98995, false), (0.99005, true), (1.00995, true), (1.01005, false))
  width = each(1.0, 1.02e-9)
  outcomes = fit_on_line([[-width, width], [-ratio * width, ratio * width]], each(:full, :diagonal))
  expect if is_alike { outcomes[1] == :collapsed(:duplicate) } else { outcomes[1] is :sound(_) }
}

// The bell that the caller would be given for an outcome that's sound.
fn as_given(dataset: Dataset, outcome: Outcome) -> Bell? {
  :sound(bell) = outcome else return none
  axes = dataset.axes
  Bell {
    weight: 1.0,
    center: List.filled_by(axes.size, i => axes[i].origin + axes[i].scale * bell.center[i]),
    covariance: List.filled_by(axes.size, i => {
      List.filled_by(axes.size, j => axes[i].scale * axes[j].scale * bell.covariance(i, j))
    }),
  }
}

// Two groups divide a tilted cloud almost evenly, so they're near the limit, on either side of it.
// The cloud may be all but flat, or so far from 0 that the caller's numbers round its centers.
fn expect_rule_for_duplicates(edit rng: random.Rng, shape: Shape) {
  (dimensions, thickness) = (1 + rng.below(3), [1.0, 1e-3, 3e-6][rng.below(3)])
  offset = if thickness == 1.0 and rng.below(2) == 0 { 1e15 } else { 0.0 }
  points = List.filled_by(12, _ => {
    along = rng.normal()
    List.filled_by(dimensions, _ => offset + along + thickness * rng.normal())
  })

  unevenness = 0.002 * 30.0.pow(rng.float())
  first = points.map(_ => 0.5 + unevenness * (2.0 * rng.float() - 1.0))
  shares: List<List<F64>> = [first, first.map(share => 1.0 - share)]
  dataset = Dataset.new(points)
  outcomes = fit_bells(dataset, shares, shape, 0)
  earlier = as_given(dataset, outcomes[0]) else return

  // By itself, the second group is no duplicate. If they pool, it has the first's covariance.
  own = as_given(dataset, fit_bells(dataset, shares[1..], shape, 0)[0]) else return
  later = if shape.is_shared { Bell { ..own, covariance: earlier.covariance } } else { own }

  // Rounding may decide for a group that's on the limit.
  if textbook.is_duplicate(later, earlier, 0.0099) { expect outcomes[1] == :collapsed(:duplicate) }
  if not textbook.is_duplicate(later, earlier, 0.0101) { expect outcomes[1] is :sound(_) }
}

test "a group collapses as a duplicate just if the caller would find it one" (
  seed: Int,
  shape: Shape,
) {
  var rng = random.new(seed)
  for _ in 0..50 { expect_rule_for_duplicates(edit rng, shape) }
}
