import random
import ./carve { Openings }
import ./grid { SpokeCount }
import ./samples { disc_of }
import ./shape { Reach }

fn traced(rows: [Str]) -> List<Text> {
  lines = cut_lines(disc_of(rows).shape)
  lines.map(line => line.map(corner => "{corner.ring}{corner.spoke}").join(" "))
}

expect traced(["1 1 1 1"]) == ["10 11 12 13"]
expect traced(["1 . 1 1"]) == ["01 02 12 13 10 11"]
expect traced(["1 . 1 1", "1 1 1 1"]) == ["01 02 12 11", "20 21 22 23"]

// Returns the arcs of a loop that cross this spoke, as their rings.
fn crossings(line: [Corner], spoke: Int, spokes: Int) -> List<Int> {
  var rings = List<Int>()
  for at, from in line {
    to = line[(at + 1) % line.size]
    if Set.of([from.spoke, to.spoke]) == Set.of([spoke, (spoke + 1) % spokes]) {
      rings.push(from.ring)
    }
  }

  rings
}

test "a cell is inside the cut lines just when it's paper" (
  seed: u32,
  reach: Reach,
  spokes: SpokeCount,
  openings: Openings,
) {
  var rng = random.new(seed)
  disc = carve.random_shape(edit rng, reach, spokes, openings)
  lines = cut_lines(disc)
  for spoke in 0..spokes {
    crossed = lines.flat_map(line => crossings(line, spoke, spokes))
    for ring in -1..=reach {
      expect disc.has_paper(ring, spoke) == (crossed.count(arc => arc > ring) % 2 == 1)
    }
  }
}
