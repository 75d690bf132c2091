// The maximization step, which refits each group to its shares, and recovers from collapses.

import math
import ./bells { Outcome, are_diagonal, differs_from, fit_bells, have_one_covariance }
import ./dataset { Dataset }
import ./gaussian { Cause, Gaussian, Moments, average_covariance }
import ./matrix { is_diagonal }
import ./shape { Shape }
import ./sharing { Component }
import ./ties { is_tied_with }

pub type Action = restarted | removed

// An entry in a fit's log. `group` is the group's id, and iterations are counted from 1.
pub data Collapse { iteration: Int, group: Int, cause: Cause, action: Action }

pub Collapse is Shown {
  fn text(self) -> Text {
    reason = match @cause {
      :too_few_points => "had too few points"
      :flat(dimension) => "went flat in dimension {dimension}"
      :duplicate => "became a duplicate of an earlier one"
    }

    "iteration {@iteration}: group {@group} {reason}, and was {@action.name}"
  }
}

// When a group has collapsed, and what to do then. `whole` is the bell of all the points together.
pub data Recovery { shape: Shape, min_points: Size, max_restarts: Size, whole: Gaussian }

// A group that has collapsed, and is still to be restarted or removed.
data Casualty { id: Int, cause: Cause }

pub spec fn removals(log: [Collapse]) -> Int { log.count(entry => entry.action == :removed) }

pub spec fn removals_of(id: Int, log: [Collapse]) -> Int {
  log.count(entry => entry.group == id and entry.action == :removed)
}

pub spec fn copies_of(id: Int, components: [Component]) -> Int {
  components.count(component => component.id == id)
}

pub spec fn is_logged(log: [Collapse], iteration: Int, id: Int, cause: Cause) -> Bool {
  log.any(entry => entry.iteration == iteration and entry.group == id and entry.cause == cause)
}

// Each collapse that these shares lead to is in the log, with its cause.
pub spec fn logs_collapses(
  log: [Collapse],
  dataset: Dataset,
  ids: [Int],
  shares: [List<F64>],
  recovery: Recovery,
  iteration: Int,
) -> Bool {
  opaque

  if fit_bells(dataset, shares, recovery.shape, recovery.min_points) returns found {
    ids.size == found.size and every at in 0..ids.size {
      if found[at] is :collapsed(cause) { is_logged(log, iteration, ids[at], cause) }
    }
  }
}

pub proof fn stays_logged(
  log: [Collapse],
  later: [Collapse],
  dataset: Dataset,
  recovery: Recovery,
) {
  require log.is_prefix_of(later)
  claim every ids: List<Int>, shares: List<List<F64>>, iteration: Int {
    if logs_collapses(log, dataset, ids, shares, recovery, iteration) {
      logs_collapses(later, dataset, ids, shares, recovery, iteration)
    }
  }
}

pub spec fn has_shape(components: [Component], shape: Shape) -> Bool {
  match shape {
    :full => true
    :diagonal => are_diagonal(bells_of(components))
    :shared => have_one_covariance(bells_of(components))
    :shared_diagonal =>
      are_diagonal(bells_of(components)) and have_one_covariance(bells_of(components))
  }
}

// No group is a duplicate of one with a lower id.
pub spec fn has_no_duplicates(dataset: Dataset, components: [Component]) -> Bool {
  opaque

  every later in components {
    every earlier in components {
      if earlier.id < later.id { differs_from(dataset.axes, later.bell, earlier.bell) }
    }
  }
}

spec fn bells_of(components: [Component]) -> [Gaussian] {
  components.map(component => component.bell)
}

// Returns the groups that have these ids and shares, in order of id, without those that it removes.
pub fn refit(
  dataset: Dataset,
  ids: [Int],
  shares: [List<F64>],
  recovery: Recovery,
  iteration: Int,
  edit log: List<Collapse>,
) -> List<Component> {
  require ids.size >= 1, shares.size == ids.size
  proved require every column in shares { column.size == dataset.size }
  proved require if recovery.shape.is_diagonal { is_diagonal(recovery.whole.lower_covariance) }
  spec found = fit_bells(dataset, shares, recovery.shape, recovery.min_points)

  claim has_shape(result, recovery.shape)
  claim result.size >= 1
  claim result.size + removals(log) == ids.size + removals(old log)

  // A group is missing just if its removal is logged, and the rest keep their ids.
  claim every id: Int {
    copies_of(id, result) + removals_of(id, log) == ids.count_of(id) + removals_of(id, old log)
  }

  claim every at in 1..result.size { result[at - 1].id <= result[at].id }

  // Only a restart can make a duplicate.
  claim if ids.is_sorted() and log.size == old log.size { has_no_duplicates(dataset, result) }

  // The log only grows, by entries for this iteration.
  claim (old log).is_prefix_of(log)
  claim every at in old log.size..log.size { log[at].iteration == iteration }

  // Each group that collapses is logged with its cause, and no other is.
  claim logs_collapses(log, dataset, ids, shares, recovery, iteration)
  claim every entry in log[old log.size..] {
    any at in 0..ids.size {
      ids[at] == entry.group and found[at] is :collapsed(cause) and cause == entry.cause
    }
  }

  outcomes = fit_bells(dataset, shares, recovery.shape, recovery.min_points)
  var (components, collapsed) = sort_out(ids, shares, outcomes)
  prove if ids.is_sorted() { has_no_duplicates(dataset, components) }
  recover_all(edit components, collapsed, recovery, iteration, edit log)
  if recovery.shape.is_shared and not collapsed.is_empty() {
    pool_again(dataset, edit components, recovery.shape)
  }

  scale_weights(edit components)
  components.sort_by(component => component.id)
  components
}

// Returns the groups that are sound, and those that have collapsed. A sound one's weight is the sum
// of its shares, until the weights are scaled.
fn sort_out(
  ids: [Int],
  shares: [List<F64>],
  outcomes: [Outcome],
) -> (List<Component>, List<Casualty>) {
  proved require shares.size == ids.size, outcomes.size == ids.size

  // Each group is in just one of the lists, with its own bell or its own cause.
  claim result.0.size + result.1.size == ids.size
  claim every id: Int {
    copies_of(id, result.0) + result.1.count(group => group.id == id) == ids.count_of(id)
  }

  claim every component in result.0 {
    any at in 0..ids.size {
      ids[at] == component.id and outcomes[at] is :sound(bell) and identical(bell, component.bell)
    }
  }

  claim every at, id in ids {
    if outcomes[at] is :collapsed(cause) { result.1.has(Casualty { id, cause }) }
  }

  claim every group in result.1 {
    any at in 0..ids.size {
      ids[at] == group.id and outcomes[at] is :collapsed(cause) and cause == group.cause
    }
  }

  var sound = List<Component>(), collapsed = List<Casualty>()
  for at, id in ids {
    match outcomes[at] {
      :sound(bell) => sound.push(Component { id, weight: math.sum(shares[at]), bell })
      :collapsed(cause) => collapsed.push(Casualty { id, cause })
    }
  }

  (sound, collapsed)
}

// Restarts or removes each group that has collapsed, and logs which it was.
fn recover_all(
  edit components: List<Component>,
  collapsed: [Casualty],
  recovery: Recovery,
  iteration: Int,
  edit log: List<Collapse>,
) {
  claim if collapsed.is_empty() {
    identical(components, old components)
  } else {
    components.size >= 1
  }

  claim if are_diagonal(bells_of(old components)) and is_diagonal(recovery.whole.lower_covariance) {
    are_diagonal(bells_of(components))
  }

  // Each of them is back among the components, or else its removal is logged.
  claim components.size + removals(log) == old components.size + removals(old log) + collapsed.size
  claim every id: Int {
    copies_of(id, components) + removals_of(id, log)
      == copies_of(id, old components)
        + removals_of(id, old log)
        + collapsed.count(group => group.id == id)
  }

  // The log gains an entry for each of them, in order.
  claim (old log).is_prefix_of(log) and log.size == old log.size + collapsed.size
  claim every at, group in collapsed {
    entry = log[old log.size + at]
    entry.iteration == iteration and entry.group == group.id and entry.cause == group.cause
  }

  for group in collapsed {
    restarts = log.count(entry => entry.group == group.id)
    action = recover(edit components, group.id, restarts, recovery)
    log.push(Collapse { iteration, group: group.id, cause: group.cause, action })
  }
}

// Restarts a group as half of the heaviest one, which is the least likely to collapse in turn. If
// no group is left, it's restarted over all the points, however often it has been restarted before.
fn recover(edit components: List<Component>, id: Int, restarts: Int, recovery: Recovery) -> Action {
  claim components.size == old components.size + Int(result == :restarted)
  claim components.size >= 1
  claim if are_diagonal(bells_of(old components)) and is_diagonal(recovery.whole.lower_covariance) {
    are_diagonal(bells_of(components))
  }

  claim every other: Int {
    copies_of(other, components)
      == copies_of(other, old components) + Int(other == id and result == :restarted)
  }

  // A restart halves the lowest id among the heaviest, and changes no other group.
  claim if result == :restarted and old components.size > 0 {
    any cut, was in old components {
      is_first_of_heaviest(cut, old components)
        and identical(components[cut].weight, was.weight / 2.0)
        and every i, other in old components { i == cut or identical(components[i], other) }
    }
  }

  at = find_heaviest(components) else {
    components.push(Component { id, weight: 1.0, bell: recovery.whole })
    return :restarted
  }

  if restarts >= recovery.max_restarts { return :removed }

  heaviest = components[at]
  (below, above) = heaviest.bell.split()
  weight = heaviest.weight / 2.0
  components[at] = Component { id: heaviest.id, weight, bell: below }
  components.push(Component { id, weight, bell: above })
  :restarted
}

// Returns the position of the lowest id among the heaviest groups. After a restart, the groups may
// be out of order.
fn find_heaviest(components: [Component]) -> Int? {
  claim (result is none) == components.is_empty()
  claim if result is some(at) { is_first_of_heaviest(at, components) }

  greatest = try components.map(component => component.weight).max()
  components.find_min_by(component => (not is_tied_with(greatest, component.weight), component.id))
}

// If any group is among the heaviest, then so is the one at this position, and its id is no higher.
spec fn is_first_of_heaviest(at: Int, components: [Component]) -> Bool {
  greatest = components.map(component => component.weight).max() else return false
  0 <= at < components.size and every other in components {
    if is_tied_with(greatest, other.weight) {
      is_tied_with(greatest, components[at].weight) and components[at].id <= other.id
    }
  }
}

// A restart leaves two halves narrower than the rest, so their covariances are averaged again.
fn pool_again(dataset: Dataset, edit components: List<Component>, shape: Shape) {
  claim have_one_covariance(bells_of(components))
  claim if shape.is_diagonal and are_diagonal(bells_of(old components)) {
    are_diagonal(bells_of(components))
  }

  claim every id: Int { copies_of(id, components) == copies_of(id, old components) }

  groups = components.map(component => Moments {
    weight: component.weight,
    center: component.bell.center,
    covariance: component.bell.lower_covariance,
  })

  // If the bells are all but flat, their average may just fail the test that each of them passed.
  first = components[0].bell
  common = Gaussian.new(dataset, first.center, average_covariance(dataset, groups, shape)) catch _ {
    copy first
  }

  for edit component in components { component.bell = common.moved_to(component.bell.center) }
}

// Makes the weights add up to 1.
fn scale_weights(edit components: List<Component>) {
  claim components.size == old components.size
  claim every at, component in components {
    identical(component, Component { ..(old components)[at], weight: component.weight })
  }

  total = math.sum_of(components, component => component.weight)
  for edit component in components { component.weight /= total }
}
