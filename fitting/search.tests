import random
import ../gmm
import /tests/checks { bell_of }
import /tests/samples { Groups, clouds, evenly_spaced, narrow_and_wide, uniform }
import /tests/textbook { form_named }
import ./mixture { to_group }

test "the bell of all the points counts each of them equally" {
  var rng = random.new(1)
  whole = fit_whole(Dataset.new(List.filled_by(50, _ => [rng.float()])), each(Shape.all))
  expect whole.center[0].is_near(0.0, 1e-14) and whole.covariance(0, 0).is_near(1.0, 1e-14)
}

// A caller only gets the winner's groups, so the other attempts' scores have to be checked here.
fn expect_textbook_scores(points: [List<F64>], random_numbers: [F64], shape: Shape) {
  options = Options { starts: 3, tolerance: 1e-2, set_aside_far_points: false, shapes: [shape] }
  dataset = Dataset.new(points)
  fits = fit_shape(dataset, shape, Plan.new(2, 3, random_numbers, options))
  expect fits.map(fit => fit.attempt) == gmm.fit(points, 2, 3, random_numbers, options).attempts
  for fit in fits {
    bells = fit.components.map(component => bell_of(to_group(dataset, component)))
    score = textbook.information_criterion(bells, points, form_named(shape.name))
    expect fit.attempt.score.is_near(score, 1e-4)
  }
}

test "every start's score is the textbook's, whether or not it wins" (seed: Int, groups: Groups) {
  for shape in Shape.all {
    expect_textbook_scores(clouds(seed, 24, 2, groups), uniform(seed, 9), shape)
  }
}

test "the scores are the textbook's where the gaps lead to other groups than the seeds do" {
  expect_textbook_scores(narrow_and_wide, evenly_spaced(9), each(Shape.all))
}
