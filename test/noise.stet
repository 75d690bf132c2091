// Three populations that differ in one dimension of 30. An ordinary test would be too slow for it.

import gmm

fn check(holds: Bool, what: Str) {
  if not holds { panic("expected that {what}") }
}

fn main() {
  var state = 1
  points = List.filled_by(1500, at => List.filled_by(30, i => {
    state = 16807 * state % 2147483647
    F64(state) / 2147483647.0 + (if i == 0 { 30.0 * F64(at % 3) } else { 0.0 })
  }))

  found = gmm.fit(points, 1, 4, List.filled_by(20, i => (F64(i) + 0.5) / 20.0))
  check(found.groups.size == 3, "there are three groups")
  check(found.attempts[found.winner].score.is_near(28325.207, 1e-3), "they have the best score")
  for at, center in [0.501, 30.493, 60.522] {
    label = found.memberships[at].label
    check(found.groups[label].center[0].is_near(center, 1e-3), "a group is at {center}")
    check(found.memberships.count(member => member.label == label) == 500, "it has 500 points")
  }
}
