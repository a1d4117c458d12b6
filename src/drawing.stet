// Draws one disc at full size, around the origin.
import markup
import ./grid { SpokeCount, spoke_letter, step }
import ./handout { Handout }
import ./hint { hint_words }
import ./outline { Corner }
import ./puzzle { Recipe }
import ./shape { Shape }
import ./svg { decimal, label, polar, turned }
import ./toy { Cell, Number, Toy }

const ring_width = 10

// The base reaches this far past its rings, to carry the letters and the rule, and to be held by.
const rim_width = 7

// These are pale, to spare ink and to keep the numbers readable. The answer sheet prints their
// names, since a pinned toy's discs can only be told apart by color.
pub table Color | fill: Str {
  yellow        | "#ffe9a8"
  blue          | "#b5e0f2"
  pink          | "#ffc2b8"
  green         | "#c4e8b0"
  purple        | "#dccbf5"
  orange        | "#ffd3a0"
}

pub fn color(disc: Int) -> Color { Color.all[disc] }

// Returns the radius of a ring's inner edge. With many spokes the hub grows, so that the innermost
// cells stay 8 mm wide.
fn ring_radius(ring: Int, spokes: SpokeCount) -> Int { max(17, spokes + 2) + ring * ring_width }

pub fn radius(stack: Toy, disc: Int) -> Int {
  edge = ring_radius(stack.discs[disc].shape.reach(), stack.spokes)
  if disc == 0 { edge + rim_width } else { edge }
}

pub fn spoke_angle(spoke: Int, spokes: SpokeCount) -> F64 { 360.0 * F64(spoke) / F64(spokes) }

fn corner_point(corner: Corner, spokes: SpokeCount) -> Text {
  angle = spoke_angle(corner.spoke, spokes) - 180.0 / F64(spokes)
  polar(F64(ring_radius(corner.ring, spokes)), angle)
}

// Returns the path command that follows the grid from one corner to the next.
fn edge(from: Corner, to: Corner, spokes: SpokeCount) -> Text {
  if from.ring != to.ring { return "L{corner_point(to, spokes)}" }
  arc_radius = ring_radius(from.ring, spokes)
  sweep = if to.spoke == step(from.spoke, 1, spokes) { 1 } else { 0 }
  "A{arc_radius},{arc_radius} 0 0 {sweep} {corner_point(to, spokes)}"
}

fn closed_path(corners: [Corner], spokes: SpokeCount) -> Text {
  var path = "M{corner_point(corners[0], spokes)}"
  for at, corner in corners {
    path.add(edge(corner, corners[(at + 1) % corners.size], spokes))
  }

  path + "Z"
}

fn cut_path(stack: Toy, disc: Int) -> Text {
  if disc == 0 {
    r = radius(stack, 0)
    return "M0,{-r}A{r},{r} 0 0 1 0,{r}A{r},{r} 0 0 1 0,{-r}Z"
  }

  lines = outline.cut_lines(stack.discs[disc].shape)
  lines.map(line => closed_path(line, stack.spokes)).join("")
}

// Returns white lines between the cells, so that nobody takes them for lines to cut.
fn cell_borders(cut_out: Shape, has_rim: Bool) -> Html {
  spokes = cut_out.spokes()
  var path = ""
  for (ring, spoke) in cut_out.paper_cells() {
    next = step(spoke, 1, spokes)
    var borders = List<(Corner, Corner)>()
    if cut_out.has_paper(ring - 1, spoke) {
      borders.push((Corner { ring, spoke }, Corner { ring, spoke: next }))
    }

    if cut_out.has_paper(ring, next) {
      borders.push((Corner { ring, spoke: next }, Corner { ring: ring + 1, spoke: next }))
    }

    if has_rim and ring + 1 == cut_out.reach() {
      borders.push((Corner { ring: ring + 1, spoke }, Corner { ring: ring + 1, spoke: next }))
    }

    for (from, to) in borders {
      path.add("M{corner_point(from, spokes)}{edge(from, to, spokes)}")
    }
  }

  "<path d=\"{path}\" fill=\"none\" stroke=\"#fff\" stroke-width=\"0.4\"/>"
}

// Whether a number would read as a different one from across the table.
fn needs_underline(number: Number) -> Bool { number is 6 | 9 | 66 | 68 | 86 | 89 | 98 | 99 }

// Returns the line that goes under a label.
fn underline(y: F64, size: F64, style: svg.Style) -> Html {
  "<path d=\"M-1.5,{decimal(y + 0.53 * size)}h3\" stroke=\"{style.color}\" stroke-width=\"0.4\"/>"
}

fn number_label(number: Number, cell: Cell, spokes: SpokeCount, style: svg.Style) -> Html {
  y = -F64(ring_radius(cell.ring, spokes) + ring_width / 2)
  size = if spokes <= 14 { 5.5 } else { 4.6 }  // Two digits have to clear the scissors.
  var parts: List<Html> = [label("{number}", y, size, style)]
  if needs_underline(number) { parts.push(underline(y, size, style)) }
  turned(spoke_angle(cell.spoke, spokes), parts)
}

// Letters are placed one by one, since some programs don't draw text on a path.
fn curved_label(text: Str, radius_at: F64, middle: F64) -> List<Html> {
  pitch = (1.6 / radius_at).to_degrees()
  first = middle - pitch * F64(text.size - 1) / 2.0
  var letters = List<Html>()
  for at, letter in text.char_list() {
    if letter.is_space() { continue }
    letters.push(turned(first + pitch * F64(at), [label("{letter}", -radius_at, 2.3, :bold)]))
  }

  letters
}

// The rim has two lanes. These letters take the inner one, next to the spokes that they name.
fn spoke_letters(stack: Toy) -> List<Html> {
  y = -(F64(radius(stack, 0) - rim_width) + 2.6)
  size = 3.8
  List.filled_by(stack.spokes, spoke => {
    letter = spoke_letter(spoke)
    var parts: List<Html> = [label("{letter}", y, size, :guide)]

    // As the toy turns, M and W would read as each other, and so would N and Z.
    if letter is 'M' | 'W' | 'N' | 'Z' { parts.push(underline(y, size, :guide)) }
    turned(spoke_angle(spoke, stack.spokes), parts)
  })
}

fn rim_words(handout: Handout) -> Html {
  middle = F64(radius(handout.toy, 0)) - 1.6
  var letters = curved_label("TURN THE NUMBER RINGS", middle, 0.0)
    + curved_label("MAKE EVERY SPOKE ADD UP TO {handout.recipe.goal.target}", middle, 180.0)
  if handout.hint is some(letter) {
    letters.extend(curved_label(hint_words(letter).upper_ascii(), middle, 90.0))
  }

  "<g font-family=\"monospace\">{letters}</g>"
}

// The arrow fits between its cell's number and the disc's edge. It's solid, in the letters' color,
// so that nobody takes it for a line to cut.
fn arrow(cut_out: Shape) -> Html {
  outer = F64(ring_radius(cut_out.reach(), cut_out.spokes()))
  (tip, back) = (decimal(0.7 - outer), decimal(2.6 - outer))
  triangle: Html = "<path d=\"M0,{tip}L1.5,{back}h-3L0,{tip}Z\" fill=\"{svg.Style.guide.color}\"/>"
  turned(spoke_angle(cut_out.arrow_spoke(), cut_out.spokes()), [triangle])
}

// Only the top disc's hub stays in sight, so it repeats the rule.
fn hub(disc: Int, recipe: Recipe) -> List<Html> {
  pin: Html = "<circle class=\"pin\" r=\"1.5\" fill=\"#fff\" stroke=\"#222\" stroke-width=\"0.3\"/>"
  name = "Disc {disc + 1} of {recipe.discs}"
  heading = if disc == recipe.discs - 1 {
    [label("Every spoke", -10.0, 3.2), label("makes {recipe.goal.target}", -5.5, 4.6, :bold)]
  } else if disc == 0 {
    [label("This one goes", -10.0, 2.8), label("at the bottom", -6.0, 2.8)]
  } else {
    [label("This one goes", -10.0, 2.8), label("on disc {disc}", -6.0, 2.8)]
  }

  heading + [pin, label(name, 6.0, 3.6, :bold), label("Puzzle {recipe.seed}", 10.2, 2.4)]
}

// The hint goes on the base alone. The cells in `faded` are drawn faintly.
pub fn disc(handout: Handout, index: Int, faded: [Cell] = []) -> Html {
  stack = handout.toy
  cut_out = stack.discs[index].shape
  var numbers = List<Html>()
  for (ring, spoke) in cut_out.paper_cells() {
    cell = Cell { disc: index, ring, spoke }
    style: svg.Style = if faded.has(cell) { :faint } else { :bold }
    numbers.push(number_label(stack.number(cell), cell, stack.spokes, style))
  }

  var lettering = hub(index, handout.recipe)
  if index == 0 {
    lettering.extend(spoke_letters(stack) + [rim_words(handout)])
  } else {
    lettering.push(arrow(cut_out))
  }

  // The line to cut goes over the cells' borders, which would otherwise nick it.
  path = cut_path(stack, index)
  """
    <g class="disc">
    <path d="{path}" fill="{color(index).fill}"/>
    {cell_borders(cut_out, index == 0)}
    <path class="cut" d="{path}" fill="none" stroke="#222" stroke-width="0.5" stroke-linejoin="round"/>
    <g class="numbers">
    {numbers}</g>
    {lettering}</g>

    """
}
