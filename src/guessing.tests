// A visitor who has seen other toys of a recipe, and guesses the answer from sizes alone.
import random
import server/scenarios { run_command }
import ./carve { Openings }
import ./command { with_tool }
import ./frame
import ./grid { RingCount }
import ./numbers { Goal }
import ./puzzle { DiscCount, Puzzle, Recipe }
import ./toy { Toy }

// For each disc and size, how much that size raises the log odds that a number there is real.
fn log_odds_from(seen: [Puzzle]) -> List<List<F64>> {
  recipe = seen[0].recipe
  var real = List.filled(recipe.discs, List.filled(recipe.goal.high + 1, 1.0))
  var decoys = copy real
  for made in seen {
    for cell in made.toy.printed_cells() {
      edit counts = if made.toy.hides(made.answer, cell) { decoys } else { real }
      counts[cell.disc][made.toy.number(cell)] += 1.0
    }
  }

  List.filled_by(recipe.discs, disc => {
    usual_odds = real[disc].sum() / decoys[disc].sum()
    List.filled_by(
      real[disc].size,
      size => (real[disc][size] / decoys[disc][size] / usual_odds).ln(),
    )
  })
}

fn score(stack: Toy, setting: [Int], log_odds: [List<F64>]) -> F64 {
  var total = 0.0
  for ring in 0..stack.rings {
    for spoke in 0..stack.spokes {
      cell = stack.cell_seen(setting, ring, spoke)
      total += log_odds[cell.disc][stack.number(cell)]
    }
  }

  total
}

// Where there are more settings than this, a sample of them stands for the rest.
const max_compared = 3125

// Returns the share of the settings that would be tried before the answer. A tie counts as half.
fn answer_place(made: Puzzle, log_odds: [List<F64>]) -> F64 {
  (discs, spokes) = (made.recipe.discs, made.recipe.spokes)
  to_beat = score(made.toy, made.answer, log_odds)
  settings = spokes.pow(discs - 1)
  compared = if settings > max_compared { 200 } else { settings }
  var setting = List.filled(discs, 0), ahead = 0.0, rng = random.new(made.recipe.seed)
  for at in 0..compared {
    code = if compared == settings { at } else { rng.below(settings) }
    for disc in 1..discs { setting[disc] = code / spokes.pow(disc - 1) % spokes }
    lead = score(made.toy, setting, log_odds) - to_beat
    if lead.abs() < 1e-9 { ahead += 0.5 } else if lead > 0.0 { ahead += 1.0 }
  }

  ahead / F64(compared)
}

// Learns from half of the toys, and returns the answer's median place in the others. That's 0.5 if
// sizes tell nothing, and near 0 if they give the answer away.
fn median_place(toys: [Puzzle]) -> F64 {
  half = toys.size / 2
  log_odds = log_odds_from(toys[..half])
  places = toys[half..].map(made => answer_place(made, log_odds)).sorted_by(place => place)
  places[places.size / 2]
}

fn toys_of(recipe: Recipe, count: Size) -> List<Puzzle> {
  List.filled_by(count, seed => Recipe { ..recipe, seed: u32(seed) }).filter_map(puzzle.design)
}

// This has to say what README.md does.
fn is_called_safe(recipe: Recipe) -> Bool {
  goal = recipe.goal
  default_target = goal.rings * (goal.low + goal.high) / 2
  recipe.spokes >= 8 and goal.high - goal.low >= 8 and goal.target == default_target
}

test "sizes tell even with few discs, in two recipes that aren't called safe" {
  (discs, rings, target) = each((4, 4, 6), (3, 3, 4))
  goal = Goal { rings: RingCount(rings), low: 1, high: 9, target }
  recipe = Recipe { seed: 0, discs: DiscCount(discs), spokes: 5, goal, openings: :notches_only }
  expect 0.3 <= median_place(toys_of(recipe, 2000)) <= 0.4
  expect not is_called_safe(recipe)
}

// Sizes tell more with fewer spokes, a narrower range, a target nearer an end and no windows.
fn tightest_called_safe(discs: DiscCount, rings: RingCount) -> Recipe? {
  for spokes in 5..=12 {
    for high in 2..=9 {
      for target in rings + 1..rings * high {
        goal = Goal { rings, low: 1, high, target }
        recipe = Recipe { seed: 0, discs, spokes, goal, openings: :notches_only }
        if is_called_safe(recipe) { return recipe }
      }
    }
  }

  none
}

// With two discs and 8 spokes, chance alone can put the median at 7/16.
test "sizes leave the answer about halfway in the tightest recipes that are called safe" {
  set_time_limit(120s)
  (discs, rings) = (DiscCount(each(2..=6)), RingCount(each(2..=4)))
  recipe = tightest_called_safe(discs, rings) else panic("none is safe")
  expect median_place(toys_of(recipe, 1000)) > 0.43
}

// Sizes tell the most with many discs, few rings, five spokes and the most extreme target that the
// command allows. A slight skew remains, so the answer needn't be right in the middle.
test "at the extreme targets for 5 spokes, sizes leave the answer past a sixth" with scenarios {
  set_time_limit(120s)
  (discs, rings) = (DiscCount(each(4..=6)), RingCount(each(2..=4)))
  openings = each(Openings.all)
  (extreme, inward) = each((rings, 1), (9 * rings, -1))
  with_tool(() => {
    goal = Goal { rings, low: 1, high: 9, target: extreme }
    var recipe = Recipe { seed: 0, discs, spokes: 5, goal, openings }
    while run_command("toy {frame.options_for(recipe)}").exit_code == 2 {
      recipe.goal.target += inward
    }

    expect median_place(toys_of(recipe, 300)) > 1.0 / 6.0
  })
}
