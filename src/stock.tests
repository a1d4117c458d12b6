import ./numbers { Goal }
import ./samples { designed, stocked, usual }

fn tiny(seed: u32) -> Recipe {
  Recipe {
    ..usual(seed),
    discs: 2,
    spokes: 4,
    goal: Goal { rings: 2, low: 1, high: 9, target: 10 },
  }
}

// Most numbers have no design.
fn tight(seed: u32) -> Recipe {
  goal = Goal { rings: 2, low: 1, high: 4, target: 5 }
  Recipe { seed, discs: 6, spokes: 5, goal, openings: :notches_only }
}

fn numbers_of(chosen: Stock) -> List<u32> { chosen.toys.map(made => made.recipe.seed) }

test "each toy is the one that its number gives alone" {
  chosen = stocked(usual(7), 3)
  expect chosen.toys == [designed(usual(7)), designed(usual(8)), designed(usual(9))]
  expect chosen.toys.map(made => letters_of(made))
    == [['D', 'F', 'M'], ['L', 'L', 'L'], ['K', 'F', 'B']]
  expect chosen.passed_over.is_empty()
}

test "a number is passed over for an earlier toy's letters, and 0 follows the last number" {
  chosen = stocked(tiny(4294967295), 2)
  expect numbers_of(chosen) == [4294967295, 1] and chosen.passed_over == [0]
}

test "a number is passed over if it has no design" {
  chosen = stocked(tight(1), 3)
  expect numbers_of(chosen) == [4, 5, 8] and chosen.passed_over == [1, 2, 3, 6, 7]
}

test "the most toys are limited by the answers that there are" {
  expect most_toys(tiny(1)) == 3
  expect most_toys(Recipe { ..usual(1), discs: 3, spokes: 15 }) == 196
  expect most_toys(Recipe { ..usual(1), discs: 3, spokes: 16 }) == 200
  expect most_toys(Recipe { ..usual(1), discs: 6, spokes: 24 }) == 200
}

// Such long runs are rare. These two were found by listing the letters of 400,000 puzzles.
test "it goes on after passing over 99 in a row, and gives up at 100" {
  chosen = stocked(Recipe { ..tiny(357269), spokes: 24 }, 23)
  expect numbers_of(chosen)[21..] == [357307, 357407] and chosen.passed_over.size == 116

  // Puzzle 35221, which follows the 100, would have completed this one.
  almost = Recipe { ..tiny(35078), spokes: 24 }
  expect choose(almost, 23) is none
  short = stocked(almost, 22)
  expect numbers_of(short)[21] == 35120
  expect has_new_letters(designed(Recipe { ..almost, seed: 35221 }), short.toys)
}

test "it gives up when no number has a design" {
  set_time_limit(480s)
  expect choose(usual(1, target: 4), 2) is none
}

// Returns the setting that points each of this toy's arrows to the overheard letter.
fn set_to(made: Puzzle, letters: [Char]) -> List<Int> {
  spokes = made.toy.spokes
  var setting: List<Int> = [0]
  for at, letter in letters {
    spoke = "ABCDEFGHJKLMNPQRSTUVWXYZ".char_list().find(letter) else panic("no such letter")
    setting.push((spoke - made.toy.discs[at + 1].shape.arrow_spoke()).floor_mod(spokes))
  }

  setting
}

test "a toy's letters solve it, and no other toy in a full stock" {
  recipe = Recipe { ..tiny(u32(100 * each(0..20))), discs: 3 }
  chosen = stocked(recipe, most_toys(recipe))
  for heard, spoken in chosen.toys {
    for held, made in chosen.toys {
      expect made.toy.is_solved(set_to(made, letters_of(spoken)), 10) == (held == heard)
    }
  }
}
