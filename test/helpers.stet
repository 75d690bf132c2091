// What the scripts in this folder have in common. They run as built programs, with a real clock and
// at full speed. The ordinary tests are in tests/, and beside the code.

pub fn check(holds: Bool, what: Str) {
  if not holds { panic("expected that {what}") }
}

// Each coordinate is spread evenly over a width of 1, and starts at `offset(point, dimension)`. The
// generator is the "minimal standard" one, so that the same table can be made in any language.
pub fn noisy_table(size: Size, dimensions: Size, offset: fn(Int, Int) -> F64) -> List<List<F64>> {
  var state = 1
  List.filled_by(size, at => List.filled_by(dimensions, i => {
    state = 16807 * state % 2147483647
    F64(state) / 2147483647.0 + offset(at, i)
  }))
}
