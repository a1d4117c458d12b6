// Traces the lines to cut along.
import ./grid { step }
import ./shape { Shape }

// The inner, counterclockwise corner of the cell with this ring and spoke.
pub data Corner { ring: Int, spoke: Int }

// Returns the disc's edge and each of its windows, as closed loops with the paper on their right.
pub fn cut_lines(disc: Shape) -> List<List<Corner>> {
  var edges = bare_edges(disc), loops = List<List<Corner>>()
  for start in edges.keys() {
    var corners = List<Corner>(), at = start
    while edges.swap_remove(at) is some(next) {
      corners.push(at)
      at = next
    }

    if not corners.is_empty() { loops.push(corners) }
  }

  loops
}

// Returns where each edge between paper and air starts and ends. No two of them start at the same
// corner, because a shape's cuts never meet in a point.
fn bare_edges(disc: Shape) -> Map<Corner, Corner> {
  var edges = Map<Corner, Corner>()
  for ring in -1..disc.reach() {
    for spoke in 0..disc.spokes() {
      if not disc.has_paper(ring, spoke) { continue }
      previous = step(spoke, -1, disc.spokes())
      next = step(spoke, 1, disc.spokes())
      inner_left = Corner { ring, spoke }
      inner_right = Corner { ring, spoke: next }
      outer_left = Corner { ring: ring + 1, spoke }
      outer_right = Corner { ring: ring + 1, spoke: next }

      if not disc.has_paper(ring + 1, spoke) { edges[outer_left] = outer_right }
      if not disc.has_paper(ring, next) { edges[outer_right] = inner_right }
      if not disc.has_paper(ring - 1, spoke) { edges[inner_right] = inner_left }
      if not disc.has_paper(ring, previous) { edges[inner_left] = outer_left }
    }
  }

  edges
}
