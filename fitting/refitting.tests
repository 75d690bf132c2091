import ./helpers { component_at, unscaled }

// Groups 0 and 2 have centers at 1 and 11 and variances of 1, and group 1 sits on copies of 50.
const points: List<List<F64>> = [[0.0], [2.0], [10.0], [10.0], [12.0], [12.0], [50.0], [50.0]]
const owners = [0, 0, 2, 2, 2, 2, 1, 1]

fn refit_groups(
  ids: [Int],
  max_restarts: Size,
  edit log: List<Collapse>,
  shape: Shape = :full,
) -> List<Component> {
  shares = ids.map(id => owners.map(owner => F64(Int(owner == id))))
  recovery = Recovery { shape, min_points: 0, max_restarts, whole: component_at(20.0, 0, 1.0).bell }

  refit(unscaled(points), ids, shares, recovery, 7, edit log)
}

test "sound groups get their own weights and bells, and nothing is logged" {
  var log = List<Collapse>()
  components = refit_groups([0, 2], 1, edit log)
  expect components == [component_at(1.0, 0, 2.0 / 6.0), component_at(11.0, 2, 4.0 / 6.0)]
  expect log.is_empty()
}

test "a collapsed group is restarted as half of the heaviest" {
  var log = List<Collapse>()
  third = 1.0 / 3.0
  (below, above) = component_at(11.0, 2, 1.0).bell.split()
  expect refit_groups([0, 1, 2], 1, edit log) == [
    component_at(1.0, 0, third),
    Component { id: 1, weight: third, bell: above },
    Component { id: 2, weight: third, bell: below },
  ]
  expect log == [Collapse { iteration: 7, group: 1, cause: :flat(0), action: :restarted }]
  expect "{log[0]}" == "iteration 7: group 1 went flat in dimension 0, and was restarted"
}

test "a group is removed once it has used up its own restarts" {
  var log = List<Collapse>()
  log.push(Collapse { iteration: 1, group: 0, cause: :too_few_points, action: :restarted })
  for _ in 0..2 { expect refit_groups([0, 1, 2], 2, edit log).size == 3 }
  expect refit_groups([0, 1, 2], 2, edit log)
    == [component_at(1.0, 0, 2.0 / 6.0), component_at(11.0, 2, 4.0 / 6.0)]
  expect log[1..].map(entry => entry.action) == [:restarted, :restarted, :removed]
}

test "if every group collapses, the first is restarted over all the points" {
  var log = List<Collapse>()
  expect refit_groups([1, 3], 0, edit log) == [component_at(20.0, 1, 1.0)]
  expect log.map(entry => "{entry}") == [
    "iteration 7: group 1 went flat in dimension 0, and was restarted",
    "iteration 7: group 3 had too few points, and was removed",
  ]
}

test "the group that's split is the heaviest, wherever it stands" {
  heaviest = each(0..3)
  var components = List.filled_by(
    3,
    id => component_at(10.0 * F64(id), id, if id == heaviest { 6.0 } else { 4.0 }),
  )
  recovery = Recovery { shape: :full, min_points: 0, max_restarts: 1, whole: components[0].bell }
  (below, above) = components[heaviest].bell.split()
  expect recover(edit components, 3, 0, recovery) == :restarted
  expect components[heaviest] == Component { id: heaviest, weight: 3.0, bell: below }
  expect components[3] == Component { id: 3, weight: 3.0, bell: above }
}

// Returns the id of the group that a restart cuts, among groups with these ids and weights.
fn id_cut(groups: [(Int, F64)]) -> Int? {
  components = groups.map(((id, weight)) => component_at(0.0, id, weight))
  components[try find_heaviest(components)].id
}

test id_cut {
  []                                       => none
  [(0, 4.0), (1, 4.0)]                     => 0
  [(2, 4.0), (3, 4.0), (1, 4.0), (0, 3.0)] => 1
  [(0, 3.9999999961), (1, 4.0)]            => 0
  [(0, 3.9999999959), (1, 4.0)]            => 1
  [(0, 999_999_999.5), (1, 1e9)]           => 0
  [(0, 999_999_999.0), (1, 1e9)]           => 1
  [(0, 3.999999994), (1, 3.999999997), (2, 4.0)] => 1
}

test "the halves from an earlier restart in the iteration are cut by id too" {
  // Group 2 is cut for group 0, whose half then has the lower id, and is cut for group 3.
  shares = [-1, 2, -1].map(id => owners.map(owner => F64(Int(owner == id))))
  whole = component_at(20.0, 0, 1.0).bell
  recovery = Recovery { shape: each(Shape.all), min_points: 0, max_restarts: 1, whole }
  var log = List<Collapse>()
  components = refit(unscaled(points), [0, 2, 3], shares, recovery, 1, edit log)
  expect components.map(component => component.weight) == [0.25, 0.5, 0.25]
}

test "after a restart, the halves and the other groups have one covariance again" {
  var log = List<Collapse>()
  components = refit_groups([0, 2, 3], 1, edit log, each(:shared, :shared_diagonal))
  expect log == [Collapse { iteration: 7, group: 3, cause: :too_few_points, action: :restarted }]

  step = (2.0 / math.pi).sqrt()
  for at, center in [1.0, 11.0 - step, 11.0 + step] {
    expect components[at].bell.center[0].is_near(center, 1e-14)
    expect components[at].bell.lower_covariance == components[0].bell.lower_covariance
  }

  expect components[0].bell.covariance(0, 0).is_near(1.0 - 2.0 / 3.0 * step * step, 1e-14)
}
