// Checks the arguments of `fit`, apart from the points, which dataset.stet checks.

import ../gmm { Options }
import ./problem { Problem }
import ./shape { Shape }

// If there are several faults, this order decides which is named.
pub fn check_arguments(min_groups: Int, max_groups: Int, random_numbers: [F64], options: Options) {
  if not (1 <= min_groups <= max_groups) { fail Problem.bad_group_range }
  check_random_numbers(random_numbers, i128(max_groups) * i128(options.starts))
  check_shapes(options.shapes)
}

fn check_random_numbers(random_numbers: [F64], needed: i128) {
  if random_numbers.size < needed { fail Problem.too_few_random_numbers(needed) }
  if random_numbers.find_where(number => not (0.0 <= number < 1.0)) is some(position) {
    fail Problem.bad_random_number(position)
  }
}

fn check_shapes(shapes: [Shape]) {
  claim if succeeds {
    shapes.size >= 1 and every at, shape in shapes { not shapes[..at].has(shape) }
  }

  claim if fails Problem(reason) {
    (reason is :no_shapes and shapes.size == 0)
      or (reason is :repeated_shape(shape) and shapes.count_of(shape) >= 2)
  }

  if shapes.is_empty() { fail Problem.no_shapes }
  for at, shape in shapes {
    if shapes[..at].has(shape) { fail Problem.repeated_shape(shape) }
  }
}
