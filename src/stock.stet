// Chooses a day's toys, so that no two have the same answer.
import ./arrows { arrow_target, arrows_lead_to_answer, letter_shown, letters_of }
import ./grid { spoke_letter }
import ./handout { Handout }
import ./puzzle { Puzzle, Recipe }
import ./toy { is_setting, solves }

pub const max_toys = 200
pub type ToyCount = Int where 2 <= it <= max_toys

// An upper disc is always turned in the answer, which leaves it one letter fewer than the spokes.
pub fn most_toys(recipe: Recipe) -> ToyCount {
  min(max_toys, (recipe.spokes - 1).pow(recipe.discs - 1))
}

pub type Stock {
  pub readonly recipe: Recipe,  // Its seed is the first number that was tried.
  pub readonly toys: List<Puzzle>,
  pub readonly passed_over: List<u32>,
}
  claim every made in @toys { made.recipe == Recipe { ..@recipe, seed: made.recipe.seed } }
  claim every made in @toys { puzzle.design(made.recipe) == made }
  claim every at, made in @toys {
    every earlier in 0..at { letters_of(@toys[earlier]) != letters_of(made) }
  }

pub fn Stock.handouts(self) -> List<Handout> { @toys.map(made => Handout(made)) }

// Pointing a toy's arrows to the letters that were overheard solves it just if they were its own.
pub proof fn letters_solve_one_toy(chosen: Stock, heard: Int, held: Int, setting: [Int]) {
  require 0 <= heard < chosen.toys.size, 0 <= held < chosen.toys.size
  require is_setting(chosen.toys[held].toy, setting)
  require every disc in 1..setting.size {
    letter_shown(chosen.toys[held], setting, disc) == letters_of(chosen.toys[heard])[disc - 1]
  }

  claim solves(chosen.toys[held].toy, setting, chosen.recipe.goal.target) == (held == heard)

  spec (made, letters) = (chosen.toys[held], letters_of(chosen.toys[heard]))
  arrows_lead_to_answer(made, setting)
  prove letters.size == letters_of(made).size
  if solves(made.toy, setting, chosen.recipe.goal.target) {
    prove every at in 0..letters.size { letters_of(made)[at] == letters[at] } by {
      prove letter_shown(made, setting, at + 1) == spoke_letter(arrow_target(made, at + 1))
    }
  }
}

pub const max_passed_in_a_row = 100

// Returns none if too many numbers in a row had no design, or the letters of an earlier toy.
pub fn choose(recipe: Recipe, count: ToyCount) -> Stock? {
  claim if result is some(chosen) { chosen.recipe == recipe and chosen.toys.size == count }

  var toys = List<Puzzle>(), passed_over = List<u32>()
  var seed = recipe.seed, passed_in_a_row = 0
  while toys.size < count {
    if puzzle.design(Recipe { ..recipe, seed }) is some(made) and has_new_letters(made, toys) {
      toys.push(made)
      passed_in_a_row = 0
    } else {
      passed_over.push(seed)
      passed_in_a_row += 1
      if passed_in_a_row == max_passed_in_a_row { return none }
    }

    seed = seed +% 1
  }

  Stock { recipe, toys, passed_over }
}

fn has_new_letters(made: Puzzle, earlier: [Puzzle]) -> Bool {
  letters = letters_of(made)
  earlier.all(other => letters_of(other) != letters)
}
