// The shape of one disc: a solid hub, and rings of cells that are either paper or cut away.
import ./grid { SpokeCount, max_rings, max_spokes, step }

// How many rings a disc has. Upper discs have fewer than the toy, so that each can be gripped.
pub type Reach = Int where 1 <= it <= max_rings

// A shape that may not have been checked yet.
data Draft { reach: Reach, spokes: SpokeCount, is_cut: [[Bool; max_spokes]; max_rings] }

// The hub counts as ring -1.
fn Draft.has_paper(self, ring: Int, spoke: Int) -> Bool {
  require 0 <= spoke < @spokes

  ring < 0 or (ring < @reach and not @is_cut[ring][spoke])
}

// Whether this cell and the one on its inner side are both paper.
fn Draft.is_supported(self, ring: Int, spoke: Int) -> Bool {
  require 0 <= ring, 0 <= spoke < @spokes

  @has_paper(ring, spoke) and @has_paper(ring - 1, spoke)
}

// Whether this cell is paper with no support, either its own or a neighbor's. That rules out loose
// pieces, and arms that overhang a gap by more than one cell. An arm can still be long: with four
// spokes, one cell is a quarter of the way around its ring.
fn Draft.dangles(self, ring: Int, spoke: Int) -> Bool {
  require 0 <= ring, 0 <= spoke < @spokes

  @has_paper(ring, spoke)
    and not @is_supported(ring, spoke)
    and not @is_supported(ring, step(spoke, -1, @spokes))
    and not @is_supported(ring, step(spoke, 1, @spokes))
}

// Whether two cuts meet in a point, which nobody could cut cleanly, at this cell's inner clockwise
// corner.
fn Draft.is_pinched(self, ring: Int, spoke: Int) -> Bool {
  require 0 <= ring, 0 <= spoke < @spokes

  next = step(spoke, 1, @spokes)
  here = @has_paper(ring, spoke)
  @has_paper(ring - 1, next) == here
    and @has_paper(ring, next) != here
    and @has_paper(ring - 1, spoke) != here
}

spec fn is_sturdy(draft: Draft) -> Bool {
  every ring in 0..draft.reach {
    every spoke in 0..draft.spokes {
      not draft.dangles(ring, spoke) and not draft.is_pinched(ring, spoke)
    }
  }
}

fn Draft.has_weak_spot(self) -> Bool {
  claim result == not is_sturdy(self)

  for ring in 0..@reach {
    for spoke in 0..@spokes {
      if @dangles(ring, spoke) or @is_pinched(ring, spoke) { return true }
    }
  }

  false
}

pub type Shape { draft: Draft }
  claim is_sturdy(@draft)

// Returns a disc with nothing cut from it.
pub fn whole(reach: Reach, spokes: SpokeCount) -> Shape {
  claim every ring in 0..=max_rings {
    every spoke in 0..spokes { result.has_paper(ring, spoke) == (ring < reach) }
  }

  Shape { draft: Draft { reach, spokes, is_cut: [[false; max_spokes]; max_rings] } }
}

pub fn Shape.reach(self) -> Reach { @draft.reach }
pub fn Shape.spokes(self) -> SpokeCount { @draft.spokes }

// The hub counts as ring -1, and there's no paper beyond the disc's reach.
pub fn Shape.has_paper(self, ring: Int, spoke: Int) -> Bool {
  require 0 <= spoke < @spokes()

  @draft.has_paper(ring, spoke)
}

// Returns the ring and the spoke of each cell that's paper.
pub fn Shape.paper_cells(self) -> List<(Int, Int)> {
  claim every place: (Int, Int) {
    result.has(place)
      == (0 <= place.0 and 0 <= place.1 < @spokes() and @has_paper(place.0, place.1))
  }

  var cells = List<(Int, Int)>()
  for ring in 0..@reach() {
    for spoke in 0..@spokes() {
      if @has_paper(ring, spoke) { cells.push((ring, spoke)) }
    }
  }

  cells
}

// Returns the spoke that has an upper disc's arrow: the first with paper in the outermost ring.
// Only the cuts decide it, so it tells a visitor nothing new.
pub fn Shape.arrow_spoke(self) -> Int {
  claim 0 <= result < @spokes() and @has_paper(@reach() - 1, result)
  claim every spoke in 0..result { not @has_paper(@reach() - 1, spoke) }

  for spoke in 0..@spokes() {
    if @has_paper(@reach() - 1, spoke) { return spoke }
  }

  panic("carving leaves at least half of each ring")
}

// Whether nothing has been cut from this ring, or from those inside it.
pub spec fn is_whole_out_to(shape: Shape, ring: Int) -> Bool {
  every inner in 0..=ring {
    every spoke in 0..shape.spokes() { shape.has_paper(inner, spoke) }
  }
}

// Cuts a cell away and returns true, unless that would leave a weak spot.
pub fn Shape.try_cut(edit self, ring: Int, spoke: Int) -> Bool {
  require 0 <= ring < @reach(), 0 <= spoke < @spokes()
  claim if result { not @has_paper(ring, spoke) } else { self == old self }
  claim if is_whole_out_to(old self, ring) and not (old self).has_paper(ring + 1, spoke) { result }
  claim @reach() == (old self).reach() and @spokes() == (old self).spokes()
  claim every other_ring in 0..=@reach() {
    every other_spoke in 0..@spokes() {
      (other_ring == ring and other_spoke == spoke)
        or @has_paper(other_ring, other_spoke) == (old self).has_paper(other_ring, other_spoke)
    }
  }

  var draft = @draft
  draft.is_cut[ring][spoke] = true
  if draft.has_weak_spot() { return false }
  @draft = draft
  true
}

// Whether one can walk from this cell to the hub in at most `moves` moves, staying on paper and
// crossing only whole edges.
pub spec fn joins_hub(shape: Shape, ring: Int, spoke: Int, moves: Int) -> Bool {
  decreases moves

  if spoke < 0 or spoke >= shape.spokes() or ring >= max_rings { return false }
  if ring < 0 { return true }
  if moves <= 0 or not shape.has_paper(ring, spoke) { return false }
  joins_hub(shape, ring - 1, spoke, moves - 1)
    or joins_hub(shape, ring, step(spoke, -1, shape.spokes()), moves - 1)
    or joins_hub(shape, ring, step(spoke, 1, shape.spokes()), moves - 1)
}

// Every shape stays in one piece when it's cut out.
pub proof fn is_one_piece(shape: Shape, ring: Int, spoke: Int, moves: Int) {
  require -1 <= ring < max_rings, 0 <= spoke < shape.spokes(), moves >= 2 * (ring + 1)
  decreases ring + 1
  claim if shape.has_paper(ring, spoke) { joins_hub(shape, ring, spoke, moves) }

  if ring >= 0 {
    spec before = step(spoke, -1, shape.spokes())
    spec after = step(spoke, 1, shape.spokes())
    is_one_piece(shape, ring - 1, spoke, moves - 1)
    is_one_piece(shape, ring - 1, before, moves - 2)
    is_one_piece(shape, ring - 1, after, moves - 2)
  }
}

// Cells of paper that share a corner are also joined through a third cell.
pub proof fn has_no_point_joint(shape: Shape, ring: Int, spoke: Int, side: Int) {
  require 0 <= ring < shape.reach(), 0 <= spoke < shape.spokes(), side == -1 or side == 1
  claim if shape.has_paper(ring, spoke)
      and shape.has_paper(ring - 1, step(spoke, side, shape.spokes())) {
    shape.has_paper(ring - 1, spoke) or shape.has_paper(ring, step(spoke, side, shape.spokes()))
  }
}
