// The reasons that a fit can be refused. Points and dimensions are numbered from 0.

import ./attempt { Attempt }
import ./shape { Shape }

pub type Problem =
  | no_points
  | no_dimensions
  | wrong_size(point: Int)
  | not_finite(point: Int)
  | flat(dimension: Int)
  | extreme_scale(dimension: Int)
  | too_few_points(needed: Int)
  | bad_group_range
  | too_few_random_numbers(needed: i128)
  | bad_random_number(position: Int)
  | no_shapes
  | repeated_shape(shape: Shape)
  | none_converged(attempts: List<Attempt>)

pub Problem is Shown {
  fn text(self) -> Text {
    match self {
      :no_points => "there are no points"
      :no_dimensions => "the points have no coordinates"
      :wrong_size(point) => "point {point} doesn't have as many coordinates as the first"
      :not_finite(point) => "point {point} has a coordinate that isn't finite"
      :flat(dimension) => "dimension {dimension} is constant or follows from the earlier ones"
      :extreme_scale(dimension) => "dimension {dimension} varies too much or too little for an F64"
      :too_few_points(needed) => "it takes at least {needed} points to make a group"
      :bad_group_range => "min_groups has to be at least 1, and no more than max_groups"
      :too_few_random_numbers(needed) => "it takes {needed} random numbers (max_groups * starts)"
      :bad_random_number(position) => "random number {position} isn't at least 0 and less than 1"
      :no_shapes => "the list of shapes is empty"
      :repeated_shape(shape) => "the shape {shape.name} is listed more than once"
      :none_converged(_) => "no fit converged, so raise max_iterations or tolerance"
    }
  }
}
