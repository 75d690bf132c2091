test "the label is the most probable group, and the earliest in a tie" {
  expect Membership.new([1.0]).label == 0
  expect Membership.new([0.2, 0.3, 0.5]).label == 2
  expect Membership.new([0.5, 0.5]).label == 0
  expect Membership.new([0.2, 0.4, 0.0, 0.4]).label == 1
  expect Membership.new([0.5, 0.5.nextafter(1.0)]).label == 1
}
