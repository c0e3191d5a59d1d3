// Her parts on the squares of a yard: as she's lying at the end of a walk, or as a plan has them.
// Words are read from a Pose, so that both are read in the same way.
import ./grid { Spot }
import ./plan { Plan }
import ./walk { Walk }
import ./yard { Yard }

pub type Pose = walked(read Walk) | planned(read Plan)

pub fn Pose.yard(self) -> read Yard {
  match self {
    :walked(walk) => walk.yard
    :planned(plan) => plan.yard
  }
}

// The letter of the segment that's on this square, in snow and gaps alike.
pub fn Pose.letter_on(self, spot: Spot) -> Char? {
  claim every letter: Char { (result == letter) == @has_letter_on(spot, letter) }

  number = match self {
    :walked(walk) => try walk.pose().find(spot)
    :planned(plan) => plan.first + (try plan.spots.find(spot))
  }

  @yard().letter_of_part(number)
}

pub spec fn Pose.has_letter_on(self, spot: Spot, letter: Char) -> Bool {
  match self {
    :walked(walk) => any i, each in walk.yard.sweater {
      walk.part(i + 1) == spot and each == letter
    }
    :planned(plan) => any i, each in plan.yard.sweater {
      plan.part(i + 1) == spot and each == letter
    }
  }
}
