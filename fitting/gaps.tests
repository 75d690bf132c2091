import random
import /tests/samples { counting }
import ./helpers { unscaled }

fn parts_on_line(values: [F64], most: Int = 9) -> List<Int> {
  parts_after(cuts_at_gaps(unscaled(values.map(x => [x])), most), values.size)
}

fn ten_of_each(parts: [Int]) -> List<Int> { parts.flat_map(part => List.filled(10, part)) }

test "each part is cut at its own scale, until no gap is clear or there are enough cuts" {
  values = counting(1, 10) + counting(101, 10) + counting(10_000, 10, 1000)
  expect parts_on_line(values, 0) == ten_of_each([0, 0, 0])
  expect parts_on_line(values, 1) == ten_of_each([0, 0, 1])
  expect parts_on_line(values, each(2, 9)) == ten_of_each([0, 2, 1])
}

test "the clearest gap is cut first, whichever part has it" {
  values = [0, 30, 10_000, 10_300].flat_map(from => counting(from, 10))
  expect parts_on_line(values, 2) == ten_of_each([0, 0, 1, 2])
}

test "the dimension that's cut is the one with the clearest gap, and not the widest" {
  telling = each(0..3)
  points = List.filled_by(20, at => List.filled_by(3, i => {
    if i == telling { F64(at / 10 * 100 + at) } else { 1000.0 * F64(at % 2 * 40 + at) }
  }))

  expect parts_after(cuts_at_gaps(unscaled(points), 1), 20) == ten_of_each([0, 1])
}

test "one population has no gap, and nor has an answer of yes or no" {
  var rng = random.new(1)
  (normal, answers) =
    (List.filled_by(500, _ => rng.normal()), List.filled_by(50, at => F64(at % 2)))
  expect parts_on_line(each(normal, counting(0, 100), List.filled(9, 7.0), answers))
    .all(part => part == 0)
}

test "a stray gets no part of its own" {
  parts = parts_on_line(counting(0, 30) + [each(-999.0, 999.0)])
  expect parts.count(part => part == parts[30]) > 1
}

test "a cut doesn't take the tail of a population for a side that has several" {
  wide = counting(-1100, 20, 5) + [-850.0]
  parts = parts_on_line(wide + counting(0, 40) + counting(700, 20, 20), 1)
  expect parts == List.filled(21, 0) + List.filled(60, 1)
}

test "of two gaps that are equally clear, the units' direction doesn't choose" {
  values = [0, 1000, 2000].flat_map(from => counting(from, 10))
  direction = each(1.0, -1.0)
  expect parts_on_line(values.map(x => direction * x), 1) == ten_of_each([0, 1, 1])
}

type Span = Int where 2 <= it <= 256

test "the units don't change the cuts of whole numbers, which can lie halfway between steps" (
  seed: Int,
  span: Span,
) {
  var rng = random.new(seed)
  for top in [128, span] {
    values = [0.0, F64(top)] + List.filled_by(40, _ => (F64(top) * rng.float().powi(4)).round())
    cuts = cuts_at_gaps(Dataset.new(values.map(x => [x])), 4)
    for unit in [1.8, -2.54] {
      expect cuts_at_gaps(Dataset.new(values.map(x => [unit * x + 32.0])), 4) == cuts
    }
  }
}
