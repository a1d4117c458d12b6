// The sheets of discs to cut out. They go to visitors, so they're drawn from handouts, and never
// from a puzzle or a stock, which hold the answers.
import markup
import ./collate { Extent, Part }
import ./drawing
import ./frame { Contents, options_for, shared_sheet, whole_sheet }
import ./handout { Handout }
import ./layout { Place, Radius }
import ./puzzle { Recipe }
import ./svg
import ./toy { Toy }

fn directions_to_build(recipe: Recipe) -> List<Text> {
  windows = if recipe.openings is :notches_only { "" } else { ", and cut out the white windows" }
  [
    "Cut along the black lines{windows}. Pierce each center.",
    "Stack the discs face up, from disc 1 at the bottom to disc {recipe.discs} on top, and join them with a split pin.",
    "Turn them until the {recipe.goal.rings} numbers along every spoke add up to {recipe.goal.target}. There is just one way!",
  ]
}

fn places_of(stack: Toy) -> List<Place> {
  layout.arrange(List.filled_by(stack.discs.size, disc => Radius(drawing.radius(stack, disc))))
}

pub fn extent_of(stack: Toy) -> Extent {
  places = places_of(stack)
  last = places[places.size - 1].sheet
  Extent { sheets: last + 1, ends_short: layout.is_short(places, last) }
}

fn discs_to_cut(name: Str, handout: Handout, sheet: Int) -> Contents {
  var pictures = List<Html>()
  for index, place in places_of(handout.toy) {
    if place.sheet != sheet { continue }
    pictures.push(svg.moved(place.x, place.y, [drawing.disc(handout, index)]))
  }

  Contents {
    title: "{name}: sheet {sheet + 1} of {extent_of(handout.toy).sheets}",
    directions: directions_to_build(handout.recipe),
    pictures,
    options: options_for(handout.recipe),
  }
}

pub fn for_toy(handout: Handout) -> List<Html> {
  claim 1 <= result.size <= handout.toy.discs.size

  List.filled_by(extent_of(handout.toy).sheets, sheet => {
    whole_sheet(discs_to_cut("Turn the Number Rings", handout, sheet))
  })
}

fn part_of_stock(handouts: [Handout], part: Part) -> Contents {
  handout = handouts[part.toy]
  discs_to_cut("Puzzle {handout.recipe.seed}", handout, part.sheet)
}

// Returns the sheets in the order that they're printed.
pub fn for_stock(handouts: [Handout]) -> List<Html> {
  collate.cards_for(handouts.map(handout => extent_of(handout.toy))).map(card => match card {
    :whole(part) => whole_sheet(part_of_stock(handouts, part))
    :halves(upper, lower) =>
      shared_sheet(part_of_stock(handouts, upper), part_of_stock(handouts, lower))
  })
}
