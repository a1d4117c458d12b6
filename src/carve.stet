// Chooses where to cut an upper disc.
import random { Rng }
import ./grid { SpokeCount, step }
import ./shape { Reach, Shape, is_whole_out_to }

// A notch is open to the disc's edge, so scissors can cut it. A window needs a knife.
pub type Openings = notches_and_windows | notches_only

// Wider gaps leave a disc lopsided, and hard to get hold of.
const widest_gap = 2

// Whether each cut runs straight out to the disc's edge.
pub spec fn has_no_window(disc: Shape) -> Bool {
  every ring in 0..disc.reach() {
    every spoke in 0..disc.spokes() {
      disc.has_paper(ring, spoke) or not disc.has_paper(ring + 1, spoke)
    }
  }
}

spec fn has_gap(disc: Shape, ring: Int) -> Bool {
  any spoke in 0..disc.spokes() { not disc.has_paper(ring, spoke) }
}

spec fn has_paper_left(disc: Shape, ring: Int) -> Bool {
  any spoke in 0..disc.spokes() { disc.has_paper(ring, spoke) }
}

// Such a disc has a cell for its arrow, and can be turned to uncover any arrow below it.
pub spec fn has_gaps_and_paper(disc: Shape) -> Bool {
  every ring in 0..disc.reach() { has_gap(disc, ring) and has_paper_left(disc, ring) }
}

// Returns a disc with up to half of each ring cut away.
pub fn random_shape(edit rng: Rng, reach: Reach, spokes: SpokeCount, openings: Openings) -> Shape {
  claim result.reach() == reach and result.spokes() == spokes
  claim if openings is :notches_only { has_no_window(result) }
  claim has_gaps_and_paper(result)

  var carved = shape.whole(reach, spokes)

  // Working inward lets each ring deepen the notches of the one before.
  for ring in reverse 0..reach {
    invariant is_whole_out_to(carved, ring - 1)
    invariant every outer in ring..reach {
      has_gap(carved, outer) and has_paper_left(carved, outer)
    }

    var order = List.filled_by(spokes, spoke => spoke)
    rng.shuffle(edit order)

    var cuts_left = cuts_wanted(ring, reach, spokes, openings)
    for at, spoke in order {
      invariant is_whole_out_to(carved, ring - 1) and has_paper_left(carved, ring)
      invariant every outer in ring + 1..reach {
        has_gap(carved, outer) and has_paper_left(carved, outer)
      }

      invariant has_gap(carved, ring)
        or (is_whole_out_to(carved, ring)
          and cuts_left > 0
          and every tried in order[..at] { carved.has_paper(ring + 1, tried) })

      if openings is :notches_only and carved.has_paper(ring + 1, spoke) { continue }
      if gap_width_with(carved, ring, spoke) > widest_gap { continue }
      if cuts_left > 0 and carved.try_cut(ring, spoke) { cuts_left -= 1 }
    }
  }

  carved
}

// Returns how many cells wide the gap at this place would be, if this cell were cut too.
fn gap_width_with(carved: Shape, ring: Int, spoke: Int) -> Int {
  claim if is_whole_out_to(carved, ring) { result == 1 }
  claim if result <= widest_gap {
    carved.has_paper(ring, step(spoke, -1, carved.spokes()))
      or carved.has_paper(ring, step(spoke, 1, carved.spokes()))
  }

  var width = 1
  for direction in [-1, 1] {
    for distance in 1..carved.spokes() {
      if carved.has_paper(ring, step(spoke, direction * distance, carved.spokes())) { break }
      width += 1
    }
  }

  width
}

// With half of a ring cut, a turn hides as many numbers as it reveals. Notches have to thin out
// toward the hub, or they would all be equally deep.
fn cuts_wanted(ring: Int, reach: Reach, spokes: SpokeCount, openings: Openings) -> Int {
  match openings {
    :notches_and_windows => spokes / 2
    :notches_only => (spokes / 2 * (ring + 1)).ceil_div(reach)
  }
}
