// Shares the discs out among sheets of paper. Lengths are in millimeters, `x` is measured from the
// middle of the sheet, and `y` from its top.

// This leaves margins for the printer, and room for a heading and a footer.
const half_width = 95
const top = 35
const bottom = 262

// Discs that end within this leave room for a footer in the top half of the sheet.
const short_bottom = 130

// Room for the scissors.
const gap = 4

pub type Radius = Int where 1 <= it <= half_width
pub data Place { sheet: Int, x: Int, y: Int, radius: Radius }

spec fn is_on_paper(place: Place) -> Bool {
  place.x.abs() + place.radius <= half_width
    and top <= place.y - place.radius
    and place.y + place.radius <= bottom
}

spec fn overlap(a: Place, b: Place) -> Bool {
  a.sheet == b.sheet
    and (a.x - b.x) * (a.x - b.x) + (a.y - b.y) * (a.y - b.y)
      <= (a.radius + b.radius) * (a.radius + b.radius)
}

fn are_apart(a: Place, b: Place) -> Bool {
  claim if result { not overlap(a, b) }

  across = a.x - b.x
  down = a.y - b.y
  needed = a.radius + b.radius + gap
  a.sheet != b.sheet or across * across + down * down >= needed * needed
}

// Returns a place for each disc. They zigzag down a sheet, since circles pack closer that way.
pub fn arrange(radii: [Radius]) -> List<Place> {
  claim result.size == radii.size
  claim every at, place in result { place.radius == radii[at] and is_on_paper(place) }
  claim every at, place in result {
    every earlier in 0..at { not overlap(result[earlier], place) }
  }

  // The sheets are filled in order, and none is left blank.
  claim result.is_empty() or result[0].sheet == 0
  claim every at in 1..result.size { 0 <= result[at].sheet - result[at - 1].sheet <= 1 }
  claim every at, place in result { 0 <= place.sheet <= min(at, result[result.size - 1].sheet) }

  var places = List<Place>(), sheet = 0
  for radius in radii {
    invariant every place in places { place.sheet <= sheet }
    invariant sheet == if places.is_empty() { 0 } else { places[places.size - 1].sheet }

    if free_place(places, sheet, radius) is some(place) {
      places.push(place)
    } else {
      sheet += 1
      places.push(Place { sheet, x: radius - half_width, y: top + radius, radius })
    }
  }

  places
}

fn free_place(taken: [Place], sheet: Int, radius: Radius) -> Place? {
  claim if result is some(place) {
    place.sheet == sheet
      and place.radius == radius
      and is_on_paper(place)
      and every other in taken { not overlap(other, place) }
  }

  claim if taken.is_empty() { result is not none }

  goes_left = taken.count(other => other.sheet == sheet) % 2 == 0
  x = if goes_left { radius - half_width } else { half_width - radius }
  for y in top + radius..=bottom - radius {
    place = Place { sheet, x, y, radius }
    if taken.all(other => are_apart(other, place)) { return place }
  }

  none
}

// Whether this sheet's discs would fit on half of one.
pub fn is_short(places: [Place], sheet: Int) -> Bool {
  places.all(place => place.sheet != sheet or place.y + place.radius <= short_bottom)
}

expect is_short([Place { sheet: 0, x: 0, y: 90, radius: 40 }], 0)
expect not is_short([Place { sheet: 0, x: 0, y: 91, radius: 40 }], 0)

expect arrange([64, 57, 47, 37]).map(place => place.sheet) == [0, 0, 1, 1]
expect arrange([93, 86, 76]).map(place => place.sheet) == [0, 1, 2]
expect arrange([40, 40]).map(place => (place.x, place.y)) == [(-55, 75), (55, 75)]

expect not are_apart(
  Place { sheet: 0, x: 0, y: 0, radius: 24 },
  Place { sheet: 0, x: 30, y: 40, radius: 24 },
)
