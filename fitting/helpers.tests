import ./dataset { Axis, Dataset }
import ./gaussian { Gaussian }
import ./shape { Shape }
import ./sharing { Component }

// Takes the points as they are, so that the expected values can be worked out by hand.
pub fn unscaled(points: [List<F64>]) -> Dataset {
  columns = List.filled_by(points[0].size, i => points.map(point => point[i]))
  Dataset { size: points.size, columns, axes: columns.map(_ => Axis { origin: 0.0, scale: 1.0 }) }
}

pub fn fit_equally(points: [List<F64>], shape: Shape = :full) -> Gaussian {
  Gaussian.fit(unscaled(points), List.filled(points.size, 1.0), shape)
}

// A group in one dimension, with a variance of 1.
pub fn component_at(center: F64, id: Int, weight: F64) -> Component {
  Component { id, weight, bell: fit_equally([[center - 1.0], [center + 1.0]]) }
}
