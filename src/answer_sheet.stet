// The sheet that shows one toy solved, and stays at the stall.
import markup
import ./arrows { letters_of }
import ./drawing
import ./frame { Contents, options_for, whole_sheet }
import ./handout { Handout }
import ./puzzle { Puzzle }
import ./svg { label }

// Returns the toy as it looks when it's solved, with each spoke's total beyond its end.
fn solved_toy(made: Puzzle) -> Html {
  (stack, handout) = (made.toy, Handout(made))
  var discs = List<Html>(), totals = List<Html>()
  for index, turn in made.answer {
    angle = drawing.spoke_angle(turn, stack.spokes)
    discs.push(svg.turned(angle, [drawing.disc(handout, index)]))
  }

  // The totals stay upright, since a 9 that was turned with its spoke could read as a 6.
  shown_radius = 70.0
  for spoke in 0..stack.spokes {
    total = label("= {stack.total(made.answer, spoke)}", 0.0, 4.0)
    angle = drawing.spoke_angle(spoke, stack.spokes)
    totals.push(svg.moved_out(shown_radius + 7.0, angle, [total]))
  }

  scale = shown_radius / F64(drawing.radius(stack, 0))
  svg.moved(0, 110, [svg.moved(0, 0, discs, scale)] + totals)
}

// Returns what's written under a small disc. A pinned toy's hubs are covered, so this can't refer
// to their writing.
fn caption(made: Puzzle, disc: Int) -> List<Html> {
  lines: List<Text> = if disc == 0 {
    ["held still"]
  } else {
    [drawing.color(disc).name, "arrow to {letters_of(made)[disc - 1]}"]
  }

  var labels: List<Html> = [label("Disc {disc + 1}", 32.0, 3.4, :bold)]
  for at, line in lines { labels.push(label(line, 36.0 + 3.8 * F64(at), 3.0)) }
  labels
}

// The row of small discs has the 190 mm between the margins, less 1 mm at each end, since a disc's
// middle is rounded to a whole millimeter.
const max_row_width = 188.0

// A larger disc would run into its caption, which begins about 30 mm below its middle.
const max_small_radius = 28.0

// At this height, the row is clear of the solved toy's totals, and its captions of the footer.
const row_y = 222

// Returns a row of small discs, each turned as it lies in the answer, with its decoys faded.
fn discs_taken_apart(made: Puzzle) -> List<Html> {
  (stack, handout) = (made.toy, Handout(made))
  radii = List.filled_by(stack.discs.size, disc => F64(drawing.radius(stack, disc)))
  gap = 4.0
  gaps = gap * F64(radii.size - 1)
  scale = min((max_row_width - gaps) / (2.0 * radii.sum()), max_small_radius / radii[0])

  var row = List<Html>(), left = -(scale * radii.sum() + gaps / 2.0)
  for index, turn in made.answer {
    picture = drawing.disc(handout, index, faded: made.decoys())
    middle = (left + scale * radii[index]).round().to_int() else panic("it's on the page")
    small = svg.moved(0, 0, [svg.turned(drawing.spoke_angle(turn, stack.spokes), [picture])], scale)
    row.push(svg.moved(middle, row_y, [small] + caption(made, index)))
    left += 2.0 * scale * radii[index] + gap
  }

  row
}

// A stock's key gives these directions too.
pub const how_to_set = "Set the discs in order from disc 2 upward. Hold the lower ones still, and point each arrow to its letter."
pub const how_to_uncover = "Turn higher discs aside if they cover an arrow."

pub fn page(made: Puzzle) -> Html {
  directions: List<Text> = [
    how_to_set,
    "{how_to_uncover} The faint numbers on the small discs are the decoys.",
  ]
  pictures = [solved_toy(made)] + discs_taken_apart(made)
  title = "The answer to puzzle {made.recipe.seed}"
  whole_sheet(Contents { title, directions, pictures, options: options_for(made.recipe) })
}
