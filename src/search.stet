// Checks every setting of a toy.
import ./toy { Toy, is_setting, is_turned, solves, turning_keeps_solved }

// The settings that solve the toy are exactly `answer` and its turns as a whole.
pub spec fn has_only_answer(toy: Toy, target: Int, answer: [Int]) -> Bool {
  solves(toy, answer, target) and answer[0] == 0 and every setting: List<Int> {
    if is_setting(toy, setting) {
      solves(toy, setting, target) == is_turned(toy, answer, setting, setting[0])
    }
  }
}

// `answer` has to leave the base unturned.
pub fn check_answer(toy: Toy, target: Int, answer: [Int]) -> Bool {
  require answer.size == toy.discs.size, answer[0] == 0
  require every turn in answer { 0 <= turn < toy.spokes }
  claim if result { has_only_answer(toy, target, answer) }

  var setting = List.filled(toy.discs.size, 0)
  if not toy.is_solved(answer, target) { return false }
  if finds_rival(toy, target, answer, edit setting, 1) { return false }

  prove every other: List<Int> {
    if is_setting(toy, other) {
      solves(toy, other, target) == is_turned(toy, answer, other, other[0])
    }
  } by {
    holding_the_base_misses_nothing(toy, target, answer, other)
  }

  true
}

// A second solution, with the base held still.
spec fn is_rival(toy: Toy, target: Int, answer: [Int], setting: [Int]) -> Bool {
  solves(toy, setting, target) and setting[0] == 0 and setting != answer
}

// Tries every turn of `disc` and the discs above it, and leaves those below it as they're set.
fn finds_rival(toy: Toy, target: Int, answer: [Int], edit setting: [Int], disc: Int) -> Bool {
  require setting.size == toy.discs.size, 1 <= disc <= setting.size
  claim setting[..disc] == (old setting)[..disc]
  claim if not result {
    every other: List<Int> {
      if is_rival(toy, target, answer, other) { other[..disc] != setting[..disc] }
    }
  }

  if disc == setting.size { return toy.is_solved(setting, target) and setting != answer }
  for turn in 0..toy.spokes {
    invariant every other: List<Int> {
      if is_rival(toy, target, answer, other) and other[..disc] == setting[..disc] {
        other[disc] >= turn
      }
    }

    setting[disc] = turn
    if finds_rival(toy, target, answer, edit setting, disc + 1) { return true }
  }

  false
}

// Any solution can be turned as a whole until its base is unturned, where the search would see it.
proof fn holding_the_base_misses_nothing(toy: Toy, target: Int, answer: [Int], setting: [Int]) {
  require solves(toy, answer, target), answer[0] == 0
  require every other: List<Int> { not is_rival(toy, target, answer, other) }
  claim if is_setting(toy, setting) {
    solves(toy, setting, target) == is_turned(toy, answer, setting, setting[0])
  }

  if is_setting(toy, setting) {
    spec turned_back = setting.map(turn => (turn - setting[0]).floor_mod(toy.spokes))
    turning_keeps_solved(toy, setting, turned_back, -setting[0], target)

    // The other way around, each turn of the answer is a solution.
    if is_turned(toy, answer, setting, setting[0]) {
      turning_keeps_solved(toy, answer, setting, setting[0], target)
    }
  }
}
