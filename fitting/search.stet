// Runs every start of every count, for each shape that can take the points.

import ../gmm { Options }
import ./attempt { Attempt, Fit, is_consistent, run }
import ./dataset { Dataset }
import ./gaps { Cut, cuts_at_gaps }
import ./gaussian { Gaussian }
import ./matrix { is_diagonal }
import ./problem { Problem }
import ./seeding { Start }
import ./shape { Shape }

// What each shape is tried with.
pub data Plan { min_groups: Int, max_groups: Int, random_numbers: List<F64>, options: Options }
  where 1 <= min_groups <= max_groups

// A shape that can't take the points, and the refusal that it would give if it were listed alone.
pub data Skipped { shape: Shape, reason: Problem }

pub data Search { fits: List<Fit>, skipped: List<Skipped> }

// A plan leaves out the list of shapes, so that no shape's fits can depend on what else is listed.
pub fn Plan.new(min_groups: Int, max_groups: Int, random_numbers: [F64], options: Options) -> Plan {
  Plan { min_groups, max_groups, random_numbers, options: Options { ..options, shapes: [] } }
}

// Only the odd starts follow the gaps, so that the others can find what a wrong cut would hide.
fn follows_gaps(start_number: Int) -> Bool { start_number % 2 == 1 }

// Returns the cuts for the plan's largest count, unless none of its starts would follow them.
fn Plan.cuts_to_follow(self, dataset: Dataset) -> List<Cut> {
  are_needed = any number in 0..@options.starts { follows_gaps(number) }
  if are_needed { cuts_at_gaps(dataset, @max_groups - 1) } else { [] }
}

// The random numbers are laid out so that a count gets the same starts whatever range it's part of.
fn Plan.start(self, groups: Int, number: Int, cuts: [Cut]) -> Start {
  Start {
    random_numbers: List.filled_by(
      groups,
      group => @random_numbers[group * @options.starts + number],
    ),
    cuts: if follows_gaps(number) { cuts } else { [] },
  }
}

pub spec fn attempts_of(fits: [Fit]) -> [Attempt] { fits.map(fit => fit.attempt) }

pub spec fn in_shape(shape: Shape, attempts: [Attempt]) -> [Attempt] {
  attempts.filter(attempt => attempt.shape == shape)
}

// Each listed shape that can take the points has just what `fit_shape` gives, and no other has any.
pub spec fn are_own_attempts(
  attempts: [Attempt],
  dataset: Dataset,
  shapes: [Shape],
  plan: Plan,
) -> Bool {
  opaque

  min_points = plan.options.min_points_among(dataset.size)
  every attempt in attempts {
    shapes.has(attempt.shape) and can_take(dataset, attempt.shape, min_points)
  }
    and every shape in shapes {
      if can_take(dataset, shape, min_points) {
        fit_shape(dataset, shape, plan) returns own
          and identical(in_shape(shape, attempts), attempts_of(own))
      }
    }
}

pub proof fn ignores_other_shapes(
  together: [Attempt],
  alone: [Attempt],
  dataset: Dataset,
  shapes: [Shape],
  shape: Shape,
  plan: Plan,
) {
  require shapes.has(shape), are_own_attempts(together, dataset, shapes, plan)
  require alone.size >= 1, are_own_attempts(alone, dataset, [shape], plan)
  claim identical(in_shape(shape, together), alone)

  prove every attempt in alone { attempt.shape == shape }
}

spec fn place_of(fit: Fit, shapes: [Shape]) -> Int {
  shapes.find(fit.attempt.shape) else shapes.size
}

pub fn fit_shapes(dataset: Dataset, shapes: [Shape], plan: Plan) -> Search {
  proved require every at, shape in shapes { not shapes[..at].has(shape) }
  spec min_points = plan.options.min_points_among(dataset.size)

  // Each shape has its own attempts, and they go by shape as listed.
  claim are_own_attempts(attempts_of(result.fits), dataset, shapes, plan)
  claim every at in 1..result.fits.size {
    place_of(result.fits[at - 1], shapes) <= place_of(result.fits[at], shapes)
  }

  claim every fit in result.fits { is_consistent(fit, dataset, plan.options) }

  // A shape is skipped just if it can't take the points, and comes with its own reason.
  claim result.fits.is_empty() == every shape in shapes { not can_take(dataset, shape, min_points) }
  claim result.skipped.map(entry => entry.shape)
    == shapes.filter(shape => not can_take(dataset, shape, min_points))
  claim every entry in result.skipped {
    entry.reason is :too_few_points(_) | :flat(_)
      and fit_shape(dataset, entry.shape, plan) fails reason
      and identical(reason, entry.reason)
  }

  var fits = List<Fit>(), skipped = List<Skipped>()
  for done, shape in shapes {
    invariant every fit in fits {
      shapes[..done].has(fit.attempt.shape) and place_of(fit, shapes) < done
    }

    invariant every earlier in shapes[..done] {
      if can_take(dataset, earlier, min_points) {
        fit_shape(dataset, earlier, plan) returns its
          and identical(in_shape(earlier, attempts_of(fits)), attempts_of(its))
      }
    }

    own = fit_shape(dataset, shape, plan) catch reason {
      skipped.push(Skipped { shape, reason })
      continue
    }

    proof joins_by_shape(fits, own, shape)
    fits.append(own)
  }

  Search { fits, skipped }
}

fn fit_shape(dataset: Dataset, shape: Shape, plan: Plan) -> List<Fit> fails Problem {
  spec starts = plan.options.starts

  claim succeeds == can_take(dataset, shape, plan.options.min_points_among(dataset.size))
  claim if fails reason { reason is :too_few_points(_) | :flat(_) }
  claim if succeeds {
    every fit in result {
      fit.attempt.shape == shape and is_consistent(fit, dataset, plan.options)
    }
  }

  // Every start of every count is reported as its run ended, with its whole log.
  claim if succeeds {
    result.size == (plan.max_groups - plan.min_groups + 1) * starts >= 1
      and are_results_of_runs(result)
  }

  // Every run is given these points, this shape and the caller's options.
  claim before run(given_points, given_shape, _, _, given_options) {
    identical(given_points, dataset)
      and given_shape == shape
      and identical(given_options, plan.options)
  }

  // The runs go by count and then by start, and no random number serves two starts of a count.
  claim before run(_, _, _, start, _) {
    start.random_numbers.size == plan.min_groups + run.calls.size / starts
      and every group, drawn in start.random_numbers {
        identical(drawn, plan.random_numbers[group * starts + run.calls.size % starts])
      }
  }

  options = plan.options
  min_points = options.min_points_among(dataset.size)
  if dataset.size < min_points { fail too_few_for(dataset, shape, min_points) }

  whole = fit_whole(dataset, shape)
  cuts = plan.cuts_to_follow(dataset)
  var fits = List<Fit>()
  for groups in plan.min_groups..plan.max_groups + 1 {
    invariant fits.size == (groups - plan.min_groups) * starts
    invariant every done in fits {
      done.attempt.shape == shape and is_consistent(done, dataset, options)
    }

    invariant are_results_of_runs(fits)

    for number in 0..options.starts {
      invariant are_results_of_runs(fits)

      prove fits.size == (groups - plan.min_groups) * starts + number
      prove fits.size / starts == groups - plan.min_groups and fits.size % starts == number
      fits.push(run(dataset, shape, whole, plan.start(groups, number, cuts), options))
    }
  }

  fits
}

// Adding the fits of a new shape leaves those of every other shape alone.
proof fn joins_by_shape(fits: [Fit], own: [Fit], shape: Shape) {
  require every fit in fits { fit.attempt.shape != shape }
  require every fit in own { fit.attempt.shape == shape }
  claim every other: Shape {
    identical(
      in_shape(other, attempts_of(fits + own)),
      if other == shape { attempts_of(own) } else { in_shape(other, attempts_of(fits)) },
    )
  } by {
    if other == shape {
      filter_none(attempts_of(fits), attempt => attempt.shape == other)
    } else {
      filter_none(attempts_of(own), attempt => attempt.shape == other)
    }
  }
}

spec fn are_results_of_runs(fits: [Fit]) -> Bool {
  fits.size == run.calls.size
    and every at, call in run.calls { call.result is some(made) and identical(fits[at], made) }
}

pub spec fn can_take(dataset: Dataset, shape: Shape, min_points: Size) -> Bool {
  dataset.size >= min_points and has_whole_bell(dataset, shape)
}

pub fn has_whole_bell(dataset: Dataset, shape: Shape) -> Bool {
  _ = fit_whole(dataset, shape) catch _ { return false }
  true
}

// This bell is where a fit restarts if all its groups collapse, so a shape can't take points that
// have none. That includes sound groups that are so far apart that together they look like a line.
fn fit_whole(dataset: Dataset, shape: Shape) -> Gaussian fails Problem {
  claim if succeeds and shape.is_diagonal { is_diagonal(result.lower_covariance) }

  Gaussian.fit(dataset, List.filled(dataset.size, 1.0), alone(shape)) catch cause {
    match cause {
      :too_few_points => fail too_few_for(dataset, shape, 0)
      :flat(dimension) => fail Problem.flat(dimension)
      :duplicate => panic("a group by itself is no duplicate")
    }
  }
}

// One group has no others to pool with, so it has to span the dimensions by itself.
fn alone(shape: Shape) -> Shape {
  if shape == :shared { :full } else { shape }
}

fn too_few_for(dataset: Dataset, shape: Shape, min_points: Size) -> Problem {
  :too_few_points(alone(shape).points_needed(dataset.dimensions(), min_points))
}
