// Tells a visitor one letter of the answer. It's always disc 2's, whose index is 1: the words, the
// proofs and --help all depend on that.
import ./arrows { arrow_target, letter_shown }
import ./grid { spoke_letter }
import ./puzzle { Puzzle }
import ./toy { is_setting }

// Returns the letter for disc 2's arrow, if the recipe asks for a hint.
pub fn hint_of(made: Puzzle) -> Char? {
  claim (result is not none) == made.recipe.has_hint

  if made.recipe.has_hint { spoke_letter(arrow_target(made, 1)) } else { none }
}

// The disc's place is given too, for a toy that's printed in gray. Its hub is covered once it's
// pinned.
pub fn hint_words(letter: Char) -> Text { "Hint: blue disc (2nd lowest), arrow to {letter}" }

// Whether disc 2's arrow points to the letter that the hint gives.
spec fn follows_hint(made: Puzzle, setting: [Int]) -> Bool {
  is_setting(made.toy, setting) and hint_of(made) == letter_shown(made, setting, 1)
}

// With the base and disc 2 held as the hint says, the discs above can be turned to solve the toy.
pub proof fn hint_is_true(made: Puzzle, held: [Int]) {
  require follows_hint(made, held)
  claim any setting: List<Int> {
    toy.solves(made.toy, setting, made.recipe.goal.target)
      and setting[0] == held[0]
      and setting[1] == held[1]
  }

  spec finished = made.answer.map(turn => (turn + held[0]).floor_mod(made.toy.spokes))
  prove toy.is_turned(made.toy, made.answer, finished, held[0])
  prove finished[0] == held[0] and finished[1] == held[1]
}

// A hint is never the whole answer: a visitor can follow it and still not have solved the toy.
pub proof fn hint_leaves_a_puzzle(made: Puzzle) {
  require hint_of(made) is not none
  claim any setting: List<Int> {
    follows_hint(made, setting) and not toy.solves(made.toy, setting, made.recipe.goal.target)
  }

  spec only_hint =
    range_list(0, made.answer.size).map(disc => if disc == 1 { made.answer[1] } else { 0 })
  prove follows_hint(made, only_hint)
  prove only_hint[2] != made.answer[2]
}
