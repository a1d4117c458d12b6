// A stack of numbered discs, and what it shows as they turn.
import ./grid { RingCount, SpokeCount, max_rings, max_spokes, step }
import ./shape { Shape }

// Two digits fit in a cell.
pub type Number = Int where 0 <= it <= 99

// A number is read as `numbers[ring][spoke]`, and counts only where the shape has paper.
pub data Disc { shape: Shape, numbers: [[Number; max_spokes]; max_rings] }

// The discs go from the bottom up, and the first of them is the base.
pub data Toy { rings: RingCount, spokes: SpokeCount, discs: List<Disc> }
  where not discs.is_empty(), every disc in discs { disc.shape.spokes() == spokes }

// A setting says how many spokes clockwise each disc is turned from the way it's printed.
pub spec fn is_setting(toy: Toy, setting: [Int]) -> Bool {
  setting.size == toy.discs.size and every turn in setting { 0 <= turn < toy.spokes }
}

// Returns the disc's own spoke that lies on this spoke of the table.
spec fn spoke_under(toy: Toy, turn: Int, spoke: Int) -> Int {
  claim 0 <= result < toy.spokes

  (spoke - turn).floor_mod(toy.spokes)
}

// Returns the number that's seen at a place on the table, looking down from the disc `top`.
spec fn number_seen(toy: Toy, setting: [Int], top: Int, ring: Int, spoke: Int) -> Int {
  decreases top

  if top < 0 or top >= min(toy.discs.size, setting.size) or ring < 0 or ring >= toy.rings {
    return 0
  }

  disc = toy.discs[top]
  own_spoke = spoke_under(toy, setting[top], spoke)
  if top == 0 or disc.shape.has_paper(ring, own_spoke) { return disc.numbers[ring][own_spoke] }
  number_seen(toy, setting, top - 1, ring, spoke)
}

spec fn spoke_sum(toy: Toy, setting: [Int], spoke: Int) -> Int {
  range_list(0, toy.rings).sum(ring => number_seen(toy, setting, toy.discs.size - 1, ring, spoke))
}

// The rule of the puzzle.
pub spec fn solves(toy: Toy, setting: [Int], target: Int) -> Bool {
  is_setting(toy, setting)
    and every spoke in 0..toy.spokes { spoke_sum(toy, setting, spoke) == target }
}

// A cell of one disc, whose spoke is counted as the disc is printed.
pub data Cell { disc: Int, ring: Int, spoke: Int }

pub fn Toy.number(self, cell: Cell) -> Number { @discs[cell.disc].numbers[cell.ring][cell.spoke] }

// Whether the cell is paper, and so has a number on it.
pub spec fn is_printed(toy: Toy, cell: Cell) -> Bool {
  0 <= cell.disc < toy.discs.size
    and 0 <= cell.ring
    and 0 <= cell.spoke < toy.spokes
    and toy.discs[cell.disc].shape.has_paper(cell.ring, cell.spoke)
}

pub fn Toy.printed_cells(self) -> List<Cell> {
  claim every cell: Cell { result.has(cell) == is_printed(self, cell) }

  var cells = List<Cell>()
  for disc in 0..@discs.size {
    places = @discs[disc].shape.paper_cells()
    for at, (ring, spoke) in places {
      invariant every cell: Cell {
        cells.has(cell)
          == if cell.disc == disc {
            places[..at].has((cell.ring, cell.spoke))
          } else {
            is_printed(self, cell) and cell.disc < disc
          }
      }

      cells.push(Cell { disc, ring, spoke })
    }
  }

  cells
}

// Whether a higher disc has paper over the cell.
pub spec fn is_hidden(toy: Toy, setting: [Int], cell: Cell) -> Bool {
  is_setting(toy, setting)
    and is_printed(toy, cell)
    and any above in cell.disc + 1..toy.discs.size {
      toy.discs[above].shape.has_paper(
        cell.ring,
        spoke_under(toy, setting[above], cell.spoke + setting[cell.disc]),
      )
    }
}

pub fn Toy.hides(self, setting: [Int], cell: Cell) -> Bool {
  claim if is_setting(self, setting) and is_printed(self, cell) {
    result == is_hidden(self, setting, cell)
  }

  spoke = step(cell.spoke, setting[cell.disc], @spokes)
  @cell_seen(setting, cell.ring, spoke).disc > cell.disc
}

// Returns the cell that's seen from above at this place on the table.
pub fn Toy.cell_seen(self, setting: [Int], ring: Int, spoke: Int) -> Cell {
  require 0 <= ring < @rings, 0 <= spoke < @spokes
  claim if is_setting(self, setting) {
    @number(result) == number_seen(self, setting, @discs.size - 1, ring, spoke)
  }

  claim if is_setting(self, setting) {
    0 <= result.disc < @discs.size
      and (result.disc == 0 or is_printed(self, result))
      and result.ring == ring
      and result.spoke == spoke_under(self, setting[result.disc], spoke)
      and every above in result.disc + 1..@discs.size {
        not @discs[above].shape.has_paper(ring, spoke_under(self, setting[above], spoke))
      }
  }

  for disc in reverse 1..@discs.size {
    invariant if is_setting(self, setting) {
      number_seen(self, setting, disc - 1, ring, spoke)
        == number_seen(self, setting, @discs.size - 1, ring, spoke)
    }

    own_spoke = step(spoke, -setting[disc], @spokes)
    if @discs[disc].shape.has_paper(ring, own_spoke) {
      return Cell { disc, ring, spoke: own_spoke }
    }
  }

  Cell { disc: 0, ring, spoke: step(spoke, -setting[0], @spokes) }
}

pub fn Toy.total(self, setting: [Int], spoke: Int) -> Int {
  claim if is_setting(self, setting) { result == spoke_sum(self, setting, spoke) }

  var total = 0
  for ring in 0..@rings { total += @number(@cell_seen(setting, ring, spoke)) }
  total
}

pub fn Toy.is_solved(self, setting: [Int], target: Int) -> Bool {
  claim if is_setting(self, setting) { result == solves(self, setting, target) }

  for spoke in 0..@spokes {
    if @total(setting, spoke) != target { return false }
  }

  true
}

// Whether `after` is `before` with the whole toy turned `steps` clockwise.
pub spec fn is_turned(toy: Toy, before: [Int], after: [Int], steps: Int) -> Bool {
  is_setting(toy, before)
    and is_setting(toy, after)
    and -toy.spokes < steps < toy.spokes
    and every disc in 0..toy.discs.size { after[disc] == step(before[disc], steps, toy.spokes) }
}

proof fn turning_moves_numbers(
  toy: Toy,
  before: [Int],
  after: [Int],
  steps: Int,
  top: Int,
  ring: Int,
  spoke: Int,
) {
  require is_turned(toy, before, after, steps), top < toy.discs.size, 0 <= spoke < toy.spokes
  decreases top + 1
  claim number_seen(toy, after, top, ring, spoke)
    == number_seen(toy, before, top, ring, step(spoke, -steps, toy.spokes))

  if top >= 0 {
    turning_moves_numbers(toy, before, after, steps, top - 1, ring, spoke)
    spec from = step(spoke, -steps, toy.spokes)
    prove step(spoke, -after[top], toy.spokes) == step(from, -before[top], toy.spokes)
  }
}

// Turning the whole toy doesn't unsolve it.
pub proof fn turning_keeps_solved(toy: Toy, before: [Int], after: [Int], steps: Int, target: Int) {
  require is_turned(toy, before, after, steps)
  claim if solves(toy, before, target) { solves(toy, after, target) }

  spec top = toy.discs.size - 1
  prove every spoke in 0..toy.spokes {
    spoke_sum(toy, after, spoke) == spoke_sum(toy, before, step(spoke, -steps, toy.spokes))
  } by {
    prove every ring in 0..toy.rings {
      number_seen(toy, after, top, ring, spoke)
        == number_seen(toy, before, top, ring, step(spoke, -steps, toy.spokes))
    } by {
      turning_moves_numbers(toy, before, after, steps, top, ring, spoke)
    }
  }
}
