// Chooses a day's toys, so that no two have the same answer.
import ./puzzle { Puzzle, Recipe }

pub const max_toys = 200
pub type ToyCount = Int where 2 <= it <= max_toys

// An upper disc is always turned in the answer, which leaves it one letter fewer than the spokes.
pub fn most_toys(recipe: Recipe) -> ToyCount {
  min(max_toys, (recipe.spokes - 1).pow(recipe.discs - 1))
}

pub type Stock {
  pub readonly recipe: Recipe,  // Its seed is the first number that was tried.
  pub readonly toys: List<Puzzle>,
  pub readonly passed_over: List<u32>,
}

pub const max_passed_in_a_row = 100

// Returns none if too many numbers in a row had no design, or the letters of an earlier toy.
pub fn choose(recipe: Recipe, count: ToyCount) -> Stock? {
  var toys = List<Puzzle>(), passed_over = List<u32>()
  var seed = recipe.seed, passed_in_a_row = 0
  while toys.size < count {
    if puzzle.design(Recipe { ..recipe, seed }) is some(made) and has_new_letters(made, toys) {
      toys.push(made)
      passed_in_a_row = 0
    } else {
      passed_over.push(seed)
      passed_in_a_row += 1
      if passed_in_a_row == max_passed_in_a_row { return none }
    }

    seed = seed +% 1
  }

  Stock { recipe, toys, passed_over }
}

fn has_new_letters(made: Puzzle, earlier: [Puzzle]) -> Bool {
  letters = made.letters()
  earlier.all(other => other.letters() != letters)
}
