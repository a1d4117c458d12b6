// The pages to print.
import markup
import ./arrows { letters_of }
import ./collate { Extent, Part }
import ./drawing
import ./handout { Handout }
import ./key
import ./layout { Place, Radius }
import ./puzzle { Puzzle, Recipe }
import ./stock { Stock }
import ./svg { label }
import ./toy { Toy }

// Returns the options that make this puzzle again.
pub fn options_for(recipe: Recipe) -> Text {
  goal = recipe.goal
  sizes = "--discs {recipe.discs} --rings {goal.rings} --spokes {recipe.spokes}"
  values = "--low {goal.low} --high {goal.high} --target {goal.target}"
  windows = if recipe.openings is :notches_only { " --no-windows" } else { "" }
  hint = if recipe.has_hint { " --hint" } else { "" }
  "--seed {recipe.seed} {sizes} {values}{windows}{hint}"
}

// What's printed on a sheet, or on half of one. The options let the stall get a lost answer back.
data Contents { title: Text, directions: List<Text>, pictures: List<Html>, options: Text }

const footer_y = 267

fn Contents.laid_out(self, footer_at: Int) -> List<Html> {
  var parts: List<Html> = [label(@title, 14.0, 6.5, :bold)]
  for at, line in @directions { parts.push(label(line, 21.5 + 4.5 * F64(at), 3.2)) }
  parts.extend(@pictures)
  parts.push(label("Made with {@options}", F64(footer_at), 2.6, :faint))
  parts
}

fn whole_sheet(contents: Contents) -> Html { svg.page(contents.title, contents.laid_out(footer_y)) }

// The lower half is moved down this far, which puts its footer where a whole sheet's is.
const half_height = 132

fn shared_sheet(upper: Contents, lower: Contents) -> Html {
  middle = svg.decimal(F64(svg.page_height) / 2.0)
  line: Html = "<path d=\"M-95,{middle}h190\" fill=\"none\" stroke=\"#222\" stroke-width=\"0.3\" stroke-dasharray=\"3 2\"/>"
  footer_at = footer_y - half_height
  moved_down = svg.moved(0, half_height, lower.laid_out(footer_at))
  svg.page("{upper.title}, and {lower.title}", upper.laid_out(footer_at) + [line, moved_down])
}

fn directions_to_build(recipe: Recipe) -> List<Text> {
  windows = if recipe.openings is :notches_only { "" } else { ", and cut out the white windows" }
  [
    "Cut along the black lines{windows}. Pierce each center.",
    "Stack the discs face up, from disc 1 at the bottom to disc {recipe.discs} on top, and join them with a split pin.",
    "Turn them until the {recipe.goal.rings} numbers along every spoke add up to {recipe.goal.target}. There is just one way!",
  ]
}

fn places_of(stack: Toy) -> List<Place> {
  layout.arrange(List.filled_by(stack.discs.size, disc => Radius(drawing.radius(stack, disc))))
}

pub fn extent_of(stack: Toy) -> Extent {
  places = places_of(stack)
  last = places[places.size - 1].sheet
  Extent { sheets: last + 1, ends_short: layout.is_short(places, last) }
}

fn discs_to_cut(name: Str, handout: Handout, sheet: Int) -> Contents {
  var pictures = List<Html>()
  for index, place in places_of(handout.toy) {
    if place.sheet != sheet { continue }
    pictures.push(svg.moved(place.x, place.y, [drawing.disc(handout, index)]))
  }

  Contents {
    title: "{name}: sheet {sheet + 1} of {extent_of(handout.toy).sheets}",
    directions: directions_to_build(handout.recipe),
    pictures,
    options: options_for(handout.recipe),
  }
}

pub fn disc_sheets(handout: Handout) -> List<Html> {
  claim 1 <= result.size <= handout.toy.discs.size

  List.filled_by(extent_of(handout.toy).sheets, sheet => {
    whole_sheet(discs_to_cut("Turn the Number Rings", handout, sheet))
  })
}

fn part_of_stock(handouts: [Handout], part: Part) -> Contents {
  handout = handouts[part.toy]
  discs_to_cut("Puzzle {handout.recipe.seed}", handout, part.sheet)
}

// Returns the visitors' sheets, in the order that they're printed.
pub fn stock_sheets(handouts: [Handout]) -> List<Html> {
  collate.cards_for(handouts.map(handout => extent_of(handout.toy))).map(card => match card {
    :whole(part) => whole_sheet(part_of_stock(handouts, part))
    :halves(upper, lower) =>
      shared_sheet(part_of_stock(handouts, upper), part_of_stock(handouts, lower))
  })
}

// Returns the toy as it looks when it's solved, with each spoke's total beyond its end.
fn solved_toy(made: Puzzle) -> Html {
  (stack, handout) = (made.toy, Handout(made))
  var discs = List<Html>(), totals = List<Html>()
  for index, turn in made.answer {
    angle = drawing.spoke_angle(turn, stack.spokes)
    discs.push(svg.turned(angle, [drawing.disc(handout, index)]))
  }

  // The totals stay upright, since a 9 that was turned with its spoke could read as a 6.
  shown_radius = 70.0
  for spoke in 0..stack.spokes {
    total = label("= {stack.total(made.answer, spoke)}", 0.0, 4.0)
    angle = drawing.spoke_angle(spoke, stack.spokes)
    totals.push(svg.moved_out(shown_radius + 7.0, angle, [total]))
  }

  scale = shown_radius / F64(drawing.radius(stack, 0))
  svg.moved(0, 110, [svg.moved(0, 0, discs, scale)] + totals)
}

// Returns what's written under a small disc. A pinned toy's hubs are covered, so this can't refer
// to their writing.
fn caption(made: Puzzle, disc: Int) -> List<Html> {
  lines: List<Text> = if disc == 0 {
    ["held still"]
  } else {
    [drawing.color(disc).name, "arrow to {letters_of(made)[disc - 1]}"]
  }

  var labels: List<Html> = [label("Disc {disc + 1}", 32.0, 3.4, :bold)]
  for at, line in lines { labels.push(label(line, 36.0 + 3.8 * F64(at), 3.0)) }
  labels
}

// Returns a row of small discs, each turned as it lies in the answer, with its decoys faded.
fn discs_taken_apart(made: Puzzle) -> List<Html> {
  (stack, handout) = (made.toy, Handout(made))
  radii = List.filled_by(stack.discs.size, disc => F64(drawing.radius(stack, disc)))
  gap = 4.0
  gaps = gap * F64(radii.size - 1)
  scale = min((188.0 - gaps) / (2.0 * radii.sum()), 28.0 / radii[0])

  var row = List<Html>(), left = -(scale * radii.sum() + gaps / 2.0)
  for index, turn in made.answer {
    picture = drawing.disc(handout, index, faded: made.decoys())
    middle = (left + scale * radii[index]).round().to_int() else panic("it's on the page")
    small = svg.moved(0, 0, [svg.turned(drawing.spoke_angle(turn, stack.spokes), [picture])], scale)
    row.push(svg.moved(middle, 222, [small] + caption(made, index)))
    left += 2.0 * scale * radii[index] + gap
  }

  row
}

const how_to_set = "Set the discs in order from disc 2 upward. Hold the lower ones still, and point each arrow to its letter."
const how_to_uncover = "Turn higher discs aside if they cover an arrow."

// This one stays at the stall.
pub fn answer_sheet(made: Puzzle) -> Html {
  directions: List<Text> = [
    how_to_set,
    "{how_to_uncover} The faint numbers on the small discs are the decoys.",
  ]
  pictures = [solved_toy(made)] + discs_taken_apart(made)
  title = "The answer to puzzle {made.recipe.seed}"
  whole_sheet(Contents { title, directions, pictures, options: options_for(made.recipe) })
}

// So do these, which stand in for a stock's answer sheets.
pub fn key_sheets(chosen: Stock) -> List<Html> {
  groups = chosen.toys.chunks(key.rows_per_page).list()
  List.filled_by(groups.size, page => whole_sheet(Contents {
    title: "The answers: page {page + 1} of {groups.size}",
    directions: [how_to_set, "{how_to_uncover} A puzzle's number is on its top disc."],
    pictures: key.table_of(groups[page]),
    options: "{options_for(chosen.recipe)} --count {chosen.toys.size}",
  }))
}
