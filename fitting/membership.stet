// What's reported about each point.

pub type Probability = F64 where 0.0 <= it <= 1.0

// `probabilities` has one for each group, and `label` is the position of the highest of them.
pub type Membership { pub readonly probabilities: List<Probability>, pub readonly label: Int }
  claim 0 <= @label < @probabilities.size
  // No group is more probable than the label's, and every earlier one is less so.
  claim every other in @probabilities { other <= @probabilities[@label] }
  claim every earlier in 0..@label { @probabilities[earlier] < @probabilities[@label] }

pub Membership is Equal

pub fn Membership.new(take probabilities: List<Probability>) -> Membership {
  require probabilities.size >= 1
  claim identical(result.probabilities, old probabilities)

  var label = 0
  for group, probability in probabilities {
    if probability > probabilities[label] { label = group }
  }

  Membership { probabilities, label }
}
