// Cuts the points into parts at clear gaps. Each dimension of each part is judged by itself and at
// its own scale, so neither a wide population nor a noisy dimension can hide a gap.

import ./dataset { Dataset }

// A dimension's values are rounded to this many steps between their lowest and highest, and
// counted. That's much quicker than a sort, and a few values that are close by chance gain nothing.
const steps = 64

// A value halfway between two steps goes to the later one, however the caller's units round it.
const halfway = 0.5 + 1e-6

// The positions of the points that a cut takes from one part, to make a new one.
pub data Cut { taken: List<Int> }

// A gap lies just after this step of its ruler. Its clarity is above 0.
data Gap { dimension: Int, ruler: Ruler, step: Int, clarity: F64 }

// Some of the points, and their clearest gap in any dimension.
data Part { members: List<Int>, gap: Gap? }

// It runs between the lowest and the highest value, starting at whichever an earlier point has. So
// it doesn't matter which way the caller's units run.
data Ruler { from: F64, to: F64 }

// The number of values on one side of a gap, and the sums of their steps and of the squares.
data Side { count: F64 = 0.0, sum: F64 = 0.0, squares: F64 = 0.0 }

// Returns up to `most` cuts, each at the clearest gap that the earlier ones leave in any part.
pub fn cuts_at_gaps(dataset: Dataset, most: Int) -> List<Cut> {
  var cuts = List<Cut>()
  if most == 0 { return cuts }

  var parts: List<Part> = [Part.new(dataset, List.filled_by(dataset.size, at => at))]
  loop {
    at = parts.find_max_by(part => clarity_of(part.gap)) else panic("there are no parts")
    gap = parts[at].gap else return cuts

    (members, column) = (parts[at].members, dataset.columns[gap.dimension])
    staying = members.filter(member => not gap.comes_before(column[member]))
    taken = members.filter(member => gap.comes_before(column[member]))
    cuts.push(Cut { taken })
    if cuts.size == most { return cuts }

    parts[at] = Part.new(dataset, staying)
    parts.push(Part.new(dataset, taken))
  }
}

// Returns each point's part after these cuts. Cut i makes part i + 1.
pub fn parts_after(cuts: [Cut], size: Size) -> List<Int> {
  var parts = List.filled(size, 0)
  for i, cut in cuts {
    for at in cut.taken { parts[at] = i + 1 }
  }

  parts
}

fn Part.new(dataset: Dataset, take members: List<Int>) -> Part {
  gaps = List.filled_by(dataset.dimensions(), dimension => {
    column = dataset.columns[dimension]
    clearest_gap(members.map(at => column[at]), dimension)
  })

  Part { members, gap: gaps.filter_map(gap => gap).max_by(gap => gap.clarity) }
}

// A gap is clear if the values score better as a bell on each side of it than as one bell. The
// caller's units can't break a tie between gaps, since only the counts of the steps are scored.
fn clearest_gap(values: [F64], dimension: Int) -> Gap? {
  ruler = try Ruler.along(values)
  var counts = [0.0; steps + 1]
  for x in values { counts[ruler.step_of(x)] += 1.0 }

  var before = Side {}, after = Side {}
  for step, count in counts { after.add(step, count) }

  // The second bell has a weight, a center and a variance to pay for.
  to_beat = after.cost() - 3.0 * after.count.ln()

  // A side that's all one value would make a flat group, as the answers to a yes-or-no question do.
  at_start = F64(values.count(x => x == ruler.from))
  at_end = F64(values.count(x => x == ruler.to))

  var best: Gap? = none
  for step, count in counts {
    if count == 0.0 { continue }
    before.add(step, count)
    after.add(step, -count)
    if before.count <= at_start or after.count <= at_end { continue }

    gain = to_beat - before.cost() - after.cost()
    if gain <= 0.0 { continue }

    // A side with several populations has so wide a bell that it gains a little by taking the other
    // side's tail. Counting the empty steps in a gap's favor keeps the cut out of that tail.
    empty = counts[step + 1..].find_where(next => next > 0.0) else panic("some values come after")
    clarity = gain + F64(empty)
    if clarity > clarity_of(best) { best = Gap { dimension, ruler, step, clarity } }
  }

  best
}

fn clarity_of(gap: Gap?) -> F64 { gap?.clarity else 0.0 }

// The order is that of the gap's ruler, which may run from high values to low ones.
fn Gap.comes_before(self, value: F64) -> Bool { @step < @ruler.step_of(value) }

// Returns none if the values are all the same.
fn Ruler.along(values: [F64]) -> Ruler? {
  (low, high) = (try values.min(), try values.max())
  if low == high { return none }

  is_rising = values.first_where(x => x == low or x == high) == low
  if is_rising { Ruler { from: low, to: high } } else { Ruler { from: high, to: low } }
}

fn Ruler.step_of(self, value: F64) -> Int {
  (F64(steps) * (value - @from) / (@to - @from) + halfway).to_int_clamped(0, steps)
}

fn Side.add(edit self, step: Int, count: F64) {
  @count += count
  @sum += count * F64(step)
  @squares += count * F64(step * step)
}

// Returns -2 times the log-likelihood of the values under their own bell and weight, apart from a
// term that's the same for every gap. Each value counts as spread evenly over its step.
fn Side.cost(self) -> F64 {
  variance = @squares / @count - (@sum / @count).powi(2) + 1.0 / 12.0
  @count * (variance / (@count * @count)).ln()
}
