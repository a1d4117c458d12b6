// The round grid that all the discs share. Ring 0 lies next to the hub, and spokes are counted
// clockwise.

// The largest toy just fits a sheet of paper, with cells that can still be read and cut.
pub const max_rings = 6
pub const max_spokes = 24

pub type RingCount = Int where 2 <= it <= max_rings
pub type SpokeCount = Int where 4 <= it <= max_spokes

// Returns the spoke that lies `steps` clockwise of `spoke`. Negative steps go the other way.
pub fn step(spoke: Int, steps: Int, spokes: SpokeCount) -> Int {
  require 0 <= spoke < spokes, -spokes <= steps <= spokes
  claim result == (spoke + steps).floor_mod(spokes)
  claim 0 <= result < spokes

  moved = spoke + steps
  if moved < 0 { moved + spokes } else if moved >= spokes { moved - spokes } else { moved }
}

// The base's rim names each spoke. I and O are left out, since they look like numbers.
pub fn spoke_letter(spoke: Int) -> Char {
  require 0 <= spoke < max_spokes

  Char("ABCDEFGHJKLMNPQRSTUVWXYZ"[spoke])
}

pub proof fn letters_differ(a: Int, b: Int) {
  require 0 <= a < b < max_spokes
  claim spoke_letter(a) != spoke_letter(b)
}

expect step(3, 2, 12) == 5
expect step(11, 1, 12) == 0
expect step(0, -1, 12) == 11
