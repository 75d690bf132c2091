fn message(problem: Problem) -> Text { "{problem}" }

test message {
  :no_points                  => "there are no points"
  :no_dimensions              => "the points have no coordinates"
  :wrong_size(3)              => "point 3 doesn't have as many coordinates as the first"
  :not_finite(4)              => "point 4 has a coordinate that isn't finite"
  :flat(2)                    => "dimension 2 is constant or follows from the earlier ones"
  :extreme_scale(1)           => "dimension 1 varies too much or too little for an F64"
  :too_few_points(3)          => "it takes at least 3 points to make a group"
  :bad_group_range            => "min_groups has to be at least 1, and no more than max_groups"
  :too_few_random_numbers(20) => "it takes 20 random numbers (max_groups * starts)"
  :bad_random_number(7)       => "random number 7 isn't at least 0 and less than 1"
  :no_shapes                  => "the list of shapes is empty"
  :repeated_shape(:diagonal)  => "the shape diagonal is listed more than once"
  :none_converged([])         => "no fit converged, so raise max_iterations or tolerance"
}
