// Draws the real numbers and the decoys.
import random { Rng }
import ./grid { RingCount }
import ./toy { Number }

// Each spoke has one number from `low` to `high` for each ring, and they add up to `target`.
pub data Goal { rings: RingCount, low: Number, high: Number, target: Int }
  where low <= high, rings * low <= target <= rings * high

// Whether `number` is in range, and leaves a total that the spoke's other numbers can make. A
// visitor could cross out any decoy that failed this.
pub spec fn could_be_real(goal: Goal, number: Int) -> Bool {
  goal.low <= number <= goal.high
    and (goal.rings - 1) * goal.low <= goal.target - number <= (goal.rings - 1) * goal.high
}

// Returns the numbers for one spoke of the answer.
pub fn winning_spoke(edit rng: Rng, goal: Goal) -> List<Number> {
  claim result.size == goal.rings and result.sum() == goal.target
  claim every number in result { could_be_real(goal, number) }

  var spoke = List<Number>(), left = goal.target
  while spoke.size < goal.rings {
    invariant spoke.size <= goal.rings and spoke.sum() + left == goal.target
    invariant (goal.rings - spoke.size) * goal.low <= left <= (goal.rings - spoke.size) * goal.high
    invariant spoke.size * goal.low <= goal.target - left <= spoke.size * goal.high

    after = goal.rings - spoke.size - 1
    number =
      rng.between(max(goal.low, left - after * goal.high), min(goal.high, left - after * goal.low))
    spoke.push(number)
    left -= number
  }

  // Later numbers had less freedom, which mustn't show in any one ring.
  rng.shuffle(edit spoke)
  spoke
}

// A decoy comes from a winning spoke that's never used, so it's drawn just as a real number is. A
// plain draw from the range would stand out when the target is high or low.
pub fn decoy(edit rng: Rng, goal: Goal) -> Number {
  claim could_be_real(goal, result)

  winning_spoke(edit rng, goal)[0]
}

test "the range and the target both limit a decoy" {
  var rng = random.new(1)
  goal = Goal { rings: 3, low: 1, high: 20, target: 6 }
  expect Set.of(List.filled_by(200, _ => Int(decoy(edit rng, goal)))) == Set.of([1, 2, 3, 4])
}

test "no ring gets larger numbers than another" {
  var rng = random.new(1)
  goal = Goal { rings: 4, low: 1, high: 20, target: 20 }
  spokes = List.filled_by(2000, _ => winning_spoke(edit rng, goal))
  for ring in 0..4 { expect 9500 < spokes.sum(spoke => Int(spoke[ring])) < 10_500 }
}
