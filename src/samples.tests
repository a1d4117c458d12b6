// Toys and puzzles for tests.
import ./grid { RingCount, SpokeCount, max_rings, max_spokes }
import ./numbers { Goal }
import ./puzzle { Puzzle, Recipe }
import ./shape { Reach }
import ./stock { Stock, ToyCount }
import ./toy { Disc, Number, Toy }

// Each row is a ring, from the hub outward, and a dot is a cut.
pub fn disc_of(rows: [Str]) -> Disc {
  spokes = SpokeCount(rows[0].words().count())
  var disc = Disc {
    shape: shape.whole(Reach(rows.size), spokes),
    numbers: [[0; max_spokes]; max_rings],
  }

  for ring, row in reverse rows {
    for spoke, word in row.words().list() {
      if word.to_int() is some(number) {
        disc.numbers[ring][spoke] = Number(number)
      } else {
        expect disc.shape.try_cut(ring, spoke)
      }
    }
  }

  disc
}

pub fn toy_of(take discs: List<Disc>) -> Toy {
  Toy { rings: RingCount(discs[0].shape.reach()), spokes: discs[0].shape.spokes(), discs }
}

// Every spoke makes 10 in the setting [0, 1, 2].
pub fn small_toy() -> Toy {
  toy_of([disc_of(["5 1 8 2", "3 6 2 7"]), disc_of(["6 . 3 7", "4 . 9 ."]), disc_of([". 1 . 6"])])
}

pub fn usual(seed: u32, target: Int = 20) -> Recipe {
  goal = Goal { rings: 4, low: 1, high: 9, target }
  Recipe { seed, discs: 4, spokes: 12, goal, openings: :notches_and_windows }
}

pub fn hinted(recipe: Recipe) -> Recipe { Recipe { ..recipe, has_hint: true } }

pub fn designed(recipe: Recipe) -> Puzzle { puzzle.design(recipe) else panic("no puzzle") }

pub fn stocked(recipe: Recipe, count: ToyCount) -> Stock {
  stock.choose(recipe, count) else panic("no stock")
}
