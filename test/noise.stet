// Three populations that differ in one dimension of 30. An ordinary test would be too slow for it.

import gmm
import /tests/samples { numbers }
import ./helpers { check, noisy_table }

fn main() {
  points = noisy_table(1500, 30, (at, i) => if i == 0 { 30.0 * F64(at % 3) } else { 0.0 })
  found = gmm.fit(points, 1, 4, numbers)
  check(found.groups.size == 3, "there are three groups")
  check(found.attempts[found.winner].score.is_near(28325.207, 1e-3), "they have the best score")
  for at, center in [0.501, 30.493, 60.522] {
    label = found.memberships[at].label
    check(found.groups[label].center[0].is_near(center, 1e-3), "a group is at {center}")
    check(found.memberships.count(member => member.label == label) == 500, "it has 500 points")
  }
}
