// Finds the kinds of fish in a catch from their lengths and weights, without being told how many
// kinds there are.

import gmm { Attempt, Selection }
import random

data Kind { count: Int, length: F64, weight: F64 }

const kinds = [
  Kind { count: 150, length: 20.0, weight: 200.0 },
  Kind { count: 100, length: 27.0, weight: 260.0 },
  Kind { count: 50, length: 29.0, weight: 420.0 },
]

fn make_catch(edit rng: random.Rng) -> List<List<F64>> {
  var fish = List<List<F64>>()
  for kind in kinds {
    for _ in 0..kind.count {
      build = rng.normal()
      length = kind.length + 2.0 * build
      weight = kind.weight + 25.0 * build + 18.0 * rng.normal()

      // The ruler reads to 2 cm, so a group can collapse onto the fish that have one length.
      fish.push([2.0 * (length / 2.0).round(), weight.round()])
    }
  }

  fish
}

fn print_scores(attempts: [Attempt]) {
  Console.print("The best score from each starting count (lower is better):")
  converged = attempts.filter(attempt => attempt.converged)
  for count, tried in converged.group_by(attempt => attempt.starting_groups) {
    best = tried.min_by(attempt => attempt.score) else continue
    Console.print(
      "  {count}: {best.score.to_fixed(1)} with {best.groups.with_noun("group", "groups")}"
    )
  }
}

fn print_groups(found: Selection) {
  Console.print("The winning mixture:")
  for label, group in found.groups {
    percent = (100.0 * group.weight).to_fixed(0)
    length = "{group.center[0].to_fixed(1)} ± {group.covariance[0][0].sqrt().to_fixed(1)} cm"
    weight = "{group.center[1].to_fixed(0)} ± {group.covariance[1][1].sqrt().to_fixed(0)} g"
    Console.print("  group {label}: {percent}% of the fish, {length}, {weight}")
  }
}

fn print_hardest_call(found: Selection, fish: [List<F64>]) {
  at = found.memberships.find_min_by(member => member.probabilities[member.label]) else return
  member = found.memberships[at]
  odds = member.probabilities.map(probability => probability.to_fixed(2)).join(", ")
  Console.print(
    "The hardest fish to place, at {fish[at][0].to_fixed(1)} cm and {fish[at][1].to_fixed(0)} g:"
  )
  Console.print("  probabilities {odds}, so its label is {member.label}")
}

fn print_collapses(attempts: [Attempt]) {
  collapses = attempts.flat_map(attempt => attempt.collapses)
  Console.print("{collapses.size.with_noun("collapse", "collapses")} along the way")
  for collapse in collapses.first_items(3) { Console.print("  {collapse}") }
}

fn main() {
  var rng = random.new(2)
  fish = make_catch(edit rng)

  // Up to 6 groups, with the default of 5 starts each.
  found = gmm.fit(fish, 1, 6, List.filled_by(6 * 5, _ => rng.float()))

  print_scores(found.attempts)
  print_groups(found)
  print_hardest_call(found, fish)
  print_collapses(found.attempts)
}
