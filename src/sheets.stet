// The pages to print.
import markup
import ./drawing
import ./layout { Radius }
import ./puzzle { Recipe }
import ./svg { label }
import ./toy { Toy }

// Returns the options that make this puzzle again.
pub fn options_for(recipe: Recipe) -> Text {
  goal = recipe.goal
  sizes = "--discs {recipe.discs} --rings {goal.rings} --spokes {recipe.spokes}"
  values = "--low {goal.low} --high {goal.high} --target {goal.target}"
  windows = if recipe.openings is :notches_only { " --no-windows" } else { "" }
  "--seed {recipe.seed} {sizes} {values}{windows}"
}

// The footer lets the stall get a lost answer back.
fn sheet(title: Str, directions: [Text], recipe: Recipe, pictures: [Html]) -> Text {
  var parts: List<Html> = [label(title, 14.0, 6.5, :bold)]
  for at, line in directions { parts.push(label(line, 21.5 + 4.5 * F64(at), 3.2)) }
  parts.extend(pictures)
  parts.push(label("Made with {options_for(recipe)}", 267.0, 2.6, :faint))
  svg.page(title, parts)
}

fn directions_to_build(recipe: Recipe) -> List<Text> {
  windows = if recipe.openings is :notches_only { "" } else { ", and cut out the white windows" }
  [
    "Cut along the black lines{windows}. Pierce each center.",
    "Stack the discs face up, from disc 1 at the bottom to disc {recipe.discs} on top, and join them with a split pin.",
    "Turn them until the {recipe.goal.rings} numbers along every spoke add up to {recipe.goal.target}. There is just one way!",
  ]
}

// These go to the visitor, so they're drawn from the toy alone and never from its answer.
pub fn disc_sheets(stack: Toy, recipe: Recipe) -> List<Text> {
  places =
    layout.arrange(List.filled_by(stack.discs.size, disc => Radius(drawing.radius(stack, disc))))
  count = places[places.size - 1].sheet + 1

  var pages = List<Text>()
  for page in 0..count {
    var discs = List<Html>()
    for index, place in places {
      if place.sheet != page { continue }
      discs.push(svg.moved(place.x, place.y, [drawing.disc(stack, recipe, index)]))
    }

    title = "Turn the Number Rings: sheet {page + 1} of {count}"
    pages.push(sheet(title, directions_to_build(recipe), recipe, discs))
  }

  pages
}
