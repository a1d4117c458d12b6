// Designs toys at random until one has a single answer.
import random { Rng }
import ./carve { Openings }
import ./grid { SpokeCount, max_rings, max_spokes }
import ./numbers { Goal, could_be_real }
import ./search { has_only_answer }
import ./shape { Reach, Shape }
import ./toy { Cell, Disc, Toy, is_hidden, is_printed, is_setting }

// With the most spokes, six discs have eight million settings to check.
pub const max_discs = 6
pub type DiscCount = Int where 2 <= it <= max_discs

// A recipe always gives the same puzzle.
pub data Recipe {
  seed: u32,
  discs: DiscCount,
  spokes: SpokeCount,
  goal: Goal,
  openings: Openings,
  has_hint: Bool = false,
} where discs > 2 or not has_hint  // With two discs, the hint would be the whole answer.

spec fn has_sizes(made: Toy, recipe: Recipe) -> Bool {
  made.discs.size == recipe.discs
    and made.rings == recipe.goal.rings
    and made.spokes == recipe.spokes
}

// Whatever the upper discs uncover, there's paper under it.
spec fn has_whole_base(made: Toy) -> Bool {
  made.discs[0].shape == shape.whole(made.rings, made.spokes)
}

// A ring beyond the base's would be printed, but never added up.
spec fn narrows_upward(made: Toy) -> Bool {
  made.discs.size >= 2
    and made.discs[1].shape.reach() == made.rings
    and every disc in 1..made.discs.size {
      made.discs[disc].shape.reach() <= made.discs[disc - 1].shape.reach()
    }
}

spec fn has_openings(made: Toy, openings: Openings) -> Bool {
  openings is :notches_and_windows or every disc in made.discs { carve.has_no_window(disc.shape) }
}

spec fn has_gaps_and_paper(made: Toy) -> Bool {
  every disc in 1..made.discs.size { carve.has_gaps_and_paper(made.discs[disc].shape) }
}

spec fn blends_in(disc: Disc, goal: Goal) -> Bool {
  every ring in 0..max_rings {
    every spoke in 0..max_spokes { could_be_real(goal, disc.numbers[ring][spoke]) }
  }
}

spec fn shows_a_number(made: Toy, answer: [Int], disc: Int) -> Bool {
  any cell: Cell {
    cell.disc == disc and is_printed(made, cell) and not is_hidden(made, answer, cell)
  }
}

spec fn has_a_decoy(made: Toy, answer: [Int], disc: Int) -> Bool {
  any cell: Cell { cell.disc == disc and is_hidden(made, answer, cell) }
}

// Nothing lies on the top disc, so it can't have a decoy.
spec fn has_no_idle_disc(made: Toy, answer: [Int]) -> Bool {
  every disc in 0..made.discs.size {
    shows_a_number(made, answer, disc)
      and (has_a_decoy(made, answer, disc) or disc == made.discs.size - 1)
  }
}

pub type Puzzle {
  pub readonly recipe: Recipe,
  pub readonly toy: Toy,
  pub readonly answer: List<Int>,
}
  claim has_sizes(@toy, @recipe) and has_whole_base(@toy)
  claim narrows_upward(@toy) and has_openings(@toy, @recipe.openings)
  claim has_gaps_and_paper(@toy)
  claim has_only_answer(@toy, @recipe.goal.target, @answer)
  claim every disc in @toy.discs { blends_in(disc, @recipe.goal) }
  claim has_no_idle_disc(@toy, @answer)
  claim every disc in 1..@answer.size { @answer[disc] != 0 }
  // Stacking the discs the way up that they're printed doesn't solve it.
  claim not toy.solves(@toy, List.filled(@toy.discs.size, 0), @recipe.goal.target)

// Returns the cells that are covered in the answer.
pub fn Puzzle.decoys(self) -> List<Cell> {
  claim every cell: Cell { result.has(cell) == is_hidden(@toy, @answer, cell) }

  @toy.printed_cells().filter(cell => @toy.hides(@answer, cell))
}

// Some recipes seldom or never have a puzzle, such as six discs with two rings and few spokes.
pub const max_attempts = 2000

// Returns none if no attempt had a single answer.
pub fn design(recipe: Recipe) -> Puzzle? {
  claim if result is some(made) { made.recipe == recipe }

  // A design with a second answer is thrown away whole. Mending its decoys would bias their sizes.
  var rng = random.new(recipe.seed)
  for _ in 0..max_attempts {
    var candidate = toy_of_decoys(edit rng, recipe)
    answer = random_answer(edit rng, recipe)
    if not uses_every_disc(candidate, answer) { continue }
    fill_in_answer(edit rng, edit candidate, answer, recipe.goal)
    if search.check_answer(candidate, recipe.goal.target, answer) {
      return Puzzle { recipe, toy: candidate, answer }
    }
  }

  none
}

// The base and the disc on it have every ring, and the rest step evenly in toward the hub.
fn reach_of(disc: Int, recipe: Recipe) -> Reach {
  require 1 <= disc < recipe.discs

  (recipe.goal.rings * (recipe.discs - disc)).ceil_div(recipe.discs - 1)
}

fn toy_of_decoys(edit rng: Rng, recipe: Recipe) -> Toy {
  claim has_sizes(result, recipe) and has_whole_base(result)
  claim narrows_upward(result) and has_openings(result, recipe.openings)
  claim has_gaps_and_paper(result)
  claim every disc in result.discs { blends_in(disc, recipe.goal) }

  base = shape.whole(recipe.goal.rings, recipe.spokes)
  var discs: List<Disc> = [disc_of_decoys(edit rng, base, recipe.goal)]
  for disc in 1..recipe.discs {
    carved = carve.random_shape(edit rng, reach_of(disc, recipe), recipe.spokes, recipe.openings)
    discs.push(disc_of_decoys(edit rng, carved, recipe.goal))
  }

  Toy { rings: recipe.goal.rings, spokes: recipe.spokes, discs }
}

fn disc_of_decoys(edit rng: Rng, cut_out: Shape, goal: Goal) -> Disc {
  claim result.shape == cut_out and blends_in(result, goal)

  var decoys = [[numbers.decoy(edit rng, goal); max_spokes]; max_rings]
  for ring in 0..cut_out.reach() {
    for spoke in 0..cut_out.spokes() { decoys[ring][spoke] = numbers.decoy(edit rng, goal) }
  }

  Disc { shape: cut_out, numbers: decoys }
}

// Every disc but the base has to be turned from the way that it's printed.
fn random_answer(edit rng: Rng, recipe: Recipe) -> List<Int> {
  claim result.size == recipe.discs and every disc in 1..result.size { result[disc] != 0 }

  var answer: List<Int> = [0]
  for _ in 1..recipe.discs { answer.push(rng.between(1, recipe.spokes - 1)) }
  answer
}

// Whether each disc shows a number in the answer, and each but the top one also hides a decoy.
fn uses_every_disc(candidate: Toy, answer: [Int]) -> Bool {
  claim if is_setting(candidate, answer) { result == has_no_idle_disc(candidate, answer) }

  cells = candidate.printed_cells()
  for disc in 0..candidate.discs.size {
    shows = cells.any(cell => cell.disc == disc and not candidate.hides(answer, cell))
    hides = cells.any(cell => cell.disc == disc and candidate.hides(answer, cell))
    prove if is_setting(candidate, answer) {
      shows == shows_a_number(candidate, answer, disc)
        and hides == has_a_decoy(candidate, answer, disc)
    }

    is_top = disc == candidate.discs.size - 1
    if not shows or not (hides or is_top) { return false }
  }

  true
}

spec fn has_same_shapes(a: Toy, b: Toy) -> Bool {
  a.spokes == b.spokes
    and a.discs.size == b.discs.size
    and every disc in 0..a.discs.size { a.discs[disc].shape == b.discs[disc].shape }
}

fn fill_in_answer(edit rng: Rng, edit candidate: Toy, answer: [Int], goal: Goal) {
  proved require every disc in candidate.discs { blends_in(disc, goal) }
  claim every disc in candidate.discs { blends_in(disc, goal) }
  claim has_same_shapes(candidate, old candidate)

  for spoke in 0..candidate.spokes {
    for ring, number in numbers.winning_spoke(edit rng, goal) {
      cell = candidate.cell_seen(answer, ring, spoke)
      candidate.discs[cell.disc].numbers[cell.ring][cell.spoke] = number
    }
  }
}
