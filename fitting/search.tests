import random

test "the bell of all the points counts each of them equally" {
  var rng = random.new(1)
  whole = fit_whole(Dataset.new(List.filled_by(50, _ => [rng.float()])), each(Shape.all))
  expect whole.center[0].is_near(0.0, 1e-14) and whole.covariance(0, 0).is_near(1.0, 1e-14)
}
