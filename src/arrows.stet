// Gives the answer by where each upper disc's arrow points, which can be seen with the pin in.
import ./grid { spoke_letter, step }
import ./puzzle { Puzzle }
import ./toy { is_setting }

// Returns the spoke of the base that an upper disc's arrow points to in the answer.
pub fn arrow_target(made: Puzzle, disc: Int) -> Int {
  require 1 <= disc < made.toy.discs.size
  claim never panics

  step(made.toy.discs[disc].shape.arrow_spoke(), made.answer[disc], made.toy.spokes)
}

// Returns the answer as the stall would say it: each arrow's letter, from disc 2 upward.
pub fn letters_of(made: Puzzle) -> List<Char> {
  claim result.size == made.toy.discs.size - 1
  claim every at, letter in result { letter == spoke_letter(arrow_target(made, at + 1)) }

  List.filled_by(made.toy.discs.size - 1, at => spoke_letter(arrow_target(made, at + 1)))
}

// However the base is held, the toy is solved just when every arrow points to its letter.
pub proof fn arrows_lead_to_answer(made: Puzzle, setting: [Int]) {
  require is_setting(made.toy, setting)
  claim toy.solves(made.toy, setting, made.recipe.goal.target) == every disc in 1..setting.size {
    step(made.toy.discs[disc].shape.arrow_spoke(), setting[disc], made.toy.spokes)
      == step(arrow_target(made, disc), setting[0], made.toy.spokes)
  }
}

// Returns the letter on the base's rim that an upper disc's arrow points to.
pub spec fn letter_shown(made: Puzzle, setting: [Int], disc: Int) -> Char {
  on_table = step(made.toy.discs[disc].shape.arrow_spoke(), setting[disc], made.toy.spokes)
  spoke_letter(step(on_table, -setting[0], made.toy.spokes))
}
