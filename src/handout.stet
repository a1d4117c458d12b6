// All that a visitor is given of a puzzle. Discs are drawn from this, which keeps the answer away
// from the code that draws them.
import ./hint { hint_of }
import ./puzzle { Puzzle, Recipe }
import ./toy { Toy }

pub type Handout { pub readonly recipe: Recipe, pub readonly toy: Toy, pub readonly hint: Char? }
  claim (@hint is not none) == @recipe.has_hint

pub fn Handout.new(made: Puzzle) -> Handout {
  claim result.recipe == made.recipe and result.toy == made.toy and result.hint == hint_of(made)

  Handout { recipe: made.recipe, toy: made.toy, hint: hint_of(made) }
}
