import ./samples { designed, disc_of, hinted, small_toy, toy_of, usual }
import ./saving
import ./stock
import ./visitor_sheets

// A plain model: lays the discs on the table from the bottom up, and adds what's left in sight.
fn totals_on_table(made: Toy, setting: [Int]) -> List<Int> {
  var in_sight = Map<(Int, Int), Int>()
  for index, disc in made.discs {
    for (ring, spoke) in disc.shape.paper_cells() {
      in_sight[(ring, (spoke + setting[index]) % made.spokes)] = disc.numbers[ring][spoke]
    }
  }

  var totals = List.filled(made.spokes, 0)
  for (_, spoke), number in in_sight { totals[spoke] += number }
  totals
}

type FewDiscs = Int where 2 <= it <= 3
type FewSpokes = Int where 4 <= it <= 7

test "of all the settings, only the answer and its whole turns solve it" (
  seed: u32,
  discs: FewDiscs,
  rings: grid.RingCount,
  spokes: FewSpokes,
  openings: Openings,
) {
  goal = Goal { rings, low: 1, high: 4, target: 2 * rings }
  made = designed(Recipe { seed, discs, spokes, goal, openings })
  for code in 0..spokes.pow(discs) {
    setting = List.filled_by(discs, disc => code / spokes.pow(disc) % spokes)
    is_answer = setting == made.answer.map(turn => (turn + setting[0]) % spokes)
    expect totals_on_table(made.toy, setting).all(total => total == goal.target) == is_answer
  }
}

type HintedDiscs = Int where 3 <= it <= 4

test "a hint changes no cut, number or answer" (
  seed: u32,
  discs: HintedDiscs,
  rings: grid.RingCount,
  spokes: FewSpokes,
  openings: Openings,
) {
  goal = Goal { rings, low: 1, high: 9, target: 5 * rings }
  recipe = Recipe { seed, discs, spokes, goal, openings }
  (plain, with_hint) = (design(recipe), design(hinted(recipe)))
  expect with_hint?.toy == plain?.toy and with_hint?.answer == plain?.answer
}

test "decoys and real numbers have the same spread of sizes" {
  target = each(10, 20, 31)
  var real = List<Int>(), decoys = List<Int>()
  for seed in 0..100 {
    made = designed(usual(u32(seed), target))
    covered = made.decoys()
    for index, disc in made.toy.discs {
      for (ring, spoke) in disc.shape.paper_cells() {
        edit pile = if covered.has(Cell { disc: index, ring, spoke }) { decoys } else { real }
        pile.push(disc.numbers[ring][spoke])
      }
    }
  }

  // Each pile has thousands of numbers, so chance moves a share by about one point.
  for size in 1..=9 {
    real_share = F64(real.count(number => number == size)) / F64(real.size)
    decoy_share = F64(decoys.count(number => number == size)) / F64(decoys.size)
    expect (real_share - decoy_share).abs() < 0.03 and (real_share == 0.0) == (decoy_share == 0.0)
  }
}

fn share_below(sizes: [Int], limit: Int) -> F64 {
  F64(sizes.count(size => size < limit)) / F64(sizes.size)
}

test "over a wide range, no ring of any disc has decoys of a telling size" {
  set_time_limit(120s)
  goal = Goal { rings: 3, low: 0, high: 99, target: each(60, 230) }
  var real = List<Int>(), decoys = Map<(Int, Int), List<Int>>()
  for seed in 0..300 {
    made = designed(Recipe { ..usual(u32(seed)), discs: 3, goal })
    for cell in made.toy.printed_cells() {
      edit pile = if made.toy.hides(made.answer, cell) {
        decoys.get_or_insert((cell.disc, cell.ring), [])
      } else {
        real
      }

      pile.push(made.toy.number(cell))
    }
  }

  // Each pile has about a thousand numbers or more, so chance moves a share by under two points.
  expect decoys.size == 5
  for _, pile in decoys {
    for limit in 0..100 by 5 {
      expect (share_below(pile, limit) - share_below(real, limit)).abs() < 0.06
    }
  }
}

test "within one toy, decoys don't give themselves away by repeating" {
  goal = Goal { rings: 4, low: 0, high: 99, target: 198 }
  made = designed(Recipe { ..usual(u32(each(0..10))), spokes: 24, goal })
  var repeats = Map<(Int, Int, Int), Int>()
  for cell in made.decoys() {
    repeats.increment((cell.disc, cell.ring, made.toy.number(cell)))
  }

  expect repeats.all((_, count) => count <= 4)
}

test "no answer is a better guess than another" {
  set_time_limit(120s)
  goal = Goal { rings: 3, low: 1, high: 9, target: 15 }
  var counts = Map<List<Int>, Int>()
  for seed in 0..1000 {
    counts.increment(designed(Recipe { ..usual(u32(seed)), discs: 3, spokes: 6, goal }).answer)
  }

  // Each of the 25 answers is due 40 times, give or take 6.
  expect counts.size == 25 and counts.all((_, count) => 20 <= count <= 60)
}

test "a design is refused if a disc shows nothing, or has no decoy" {
  expect uses_every_disc(small_toy(), [0, 1, 2])

  base = disc_of(["1 2 3 4", "4 3 2 1"])
  expect not uses_every_disc(toy_of([base, disc_of(["1 . 1 ."]), disc_of(["1 1 1 ."])]), [0, 0, 2])
  expect not uses_every_disc(toy_of([base, disc_of(["1 . 1 ."]), disc_of(["1 . 1 ."])]), [0, 0, 1])
}

test "the discs get smaller toward the top" {
  expect designed(usual(1)).toy.discs.map(disc => Int(disc.shape.reach())) == [4, 4, 3, 2]
}

test "the discs step in evenly, and share sizes when there are few rings" {
  (discs, rings, reaches) = each((6, 5, "5 5 4 3 2 1"), (4, 6, "6 6 4 2"), (5, 2, "2 2 2 1 1"))
  goal = Goal { rings: grid.RingCount(rings), low: 1, high: 9, target: 5 * rings }
  made = designed(Recipe { ..usual(1), discs: DiscCount(discs), spokes: 6, goal })
  expect made.toy.discs.map(disc => "{disc.shape.reach()}").join(" ") == reaches
}

// If this fails, the next run would leave some of a large stock's sheets in the folder.
test "no size of toy takes more sheets than saving allows for" {
  var rng = random.new(1), most = 0
  for discs in 2..=max_discs {
    for rings in 2..=max_rings {
      for spokes in 4..=max_spokes {
        goal = Goal { rings, low: 1, high: 9, target: 5 * rings }
        stack = toy_of_decoys(edit rng, Recipe { ..usual(1), discs, spokes, goal })
        most = max(most, visitor_sheets.extent_of(stack).sheets)
      }
    }
  }

  expect most * stock.max_toys == saving.max_stock_sheets
}

test "the seed decides the puzzle" {
  expect designed(usual(1)) == designed(usual(1))
  expect designed(usual(1)).toy != designed(usual(2)).toy
}

// Writes the rings from the hub outward, with a dot for each cut.
fn written_out(disc: Disc) -> Text {
  rings = List.filled_by(disc.shape.reach(), ring => {
    cells = List.filled_by(disc.shape.spokes(), spoke => {
      if disc.shape.has_paper(ring, spoke) { "{disc.numbers[ring][spoke]}" } else { "." }
    })

    cells.join("")
  })

  rings.join(" ")
}

// A stall gets a lost answer back from the footer of a sheet that may have been printed long ago.
// If this fails, a change in how designs are drawn or refused would give it another toy's answer.
test "a seed gives the puzzle that it always has" {
  made = designed(usual(1))
  expect made.toy.discs.map(disc => written_out(disc)) == [
    "456755229617 594791399745 461934464892 842211845681",
    ".7.1.5.75..8 .6.5.2.12..3 .226.9..9..7 ..44.92.7..5",
    "5.41..72..1. 3.79..9..34. 8.18..25.9..",
    "..28.2.5..88 ..25.6.5..12",
  ]
  expect made.answer == [0, 11, 2, 5]

  // 281 designs are thrown away before this one, for an idle disc or a second answer.
  goal = Goal { rings: 3, low: 1, high: 3, target: 6 }
  tight = designed(Recipe { seed: 3, discs: 6, spokes: 5, goal, openings: :notches_only })
  expect tight.toy.discs.map(disc => written_out(disc)) == [
    "23132 22133 22122",
    ".1112 ..213 ..322",
    "2.213 ..122 ..113",
    "2211. 132..",
    "112.3 131..",
    "22.3.",
  ]
  expect tight.answer == [0, 1, 2, 2, 1, 1]
}

test "it gives up when every setting adds up" { expect design(usual(1, target: 4)) is none }
