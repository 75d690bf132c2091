import ./helpers { unscaled }

// Each list of values belongs wholly to one group.
fn fit_on_line(groups: [List<F64>], shape: Shape, min_points: Size = 0) -> List<Outcome> {
  owners = List.filled_by(groups.size, id => groups[id].map(_ => id)).flat_map(ids => ids)
  shares = List.filled_by(groups.size, id => owners.map(owner => F64(Int(owner == id))))
  fit_bells(unscaled(groups.flat_map(values => values).map(x => [x])), shares, shape, min_points)
}

fn sound(center: F64, variance: F64) -> Outcome {
  :sound(Gaussian.new(unscaled([[0.0]]), [center], [[variance]]))
}

test "groups share the average of their covariances by weight, so one may be flat by itself" {
  groups: List<List<F64>> = [[-2.0, 2.0], List.filled(6, 9.0)]
  expect fit_on_line(groups, each(:shared, :shared_diagonal)) == [sound(0.0, 1.0), sound(9.0, 1.0)]
  expect fit_on_line(groups, each(:full, :diagonal)) == [sound(0.0, 4.0), :collapsed(:flat(0))]
}

test "a group with too few points is left out of the average" {
  expect fit_on_line([[0.0, 100.0], [4.0, 4.0, 6.0, 6.0]], :shared, 3)
    == [:collapsed(:too_few_points), sound(5.0, 1.0)]
  expect fit_on_line([[0.0], [1.0]], :shared) == List.filled(2, Outcome.collapsed(:too_few_points))
}

test "if the average is flat, the groups in it all collapse as flat" {
  expect fit_on_line([[0.0, 0.0], [5.0], [1.0, 1.0]], :shared)
    == [:collapsed(:flat(0)), :collapsed(:too_few_points), :collapsed(:flat(0))]
}

test "a group that shares is a duplicate within a thousandth of a width of an earlier one" {
  gap = each(0.0, 0.00199, 0.00201)
  groups: List<List<F64>> = [[-2.0, 2.0], [8.0, 12.0], [gap - 2.0, gap + 2.0]]
  outcomes = fit_on_line(groups, each(:shared, :shared_diagonal))
  expect outcomes[..2].all(outcome => outcome is :sound(_))
  expect (outcomes[2] == :collapsed(:duplicate)) == (gap < 0.002)
  expect fit_on_line(groups, :full).all(outcome => outcome is :sound(_))
}
