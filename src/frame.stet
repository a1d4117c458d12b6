// What every sheet has around its pictures: a title, directions and a footer.
import markup
import ./puzzle { Recipe }
import ./svg { label }

// Returns the options that make this puzzle again.
pub fn options_for(recipe: Recipe) -> Text {
  goal = recipe.goal
  sizes = "--discs {recipe.discs} --rings {goal.rings} --spokes {recipe.spokes}"
  values = "--low {goal.low} --high {goal.high} --target {goal.target}"
  windows = if recipe.openings is :notches_only { " --no-windows" } else { "" }
  hint = if recipe.has_hint { " --hint" } else { "" }
  "--seed {recipe.seed} {sizes} {values}{windows}{hint}"
}

// What's printed on a sheet, or on half of one. The options let the stall get a lost answer back.
pub data Contents { title: Text, directions: List<Text>, pictures: List<Html>, options: Text }

const footer_y = 267

fn Contents.laid_out(self, footer_at: Int) -> List<Html> {
  var parts: List<Html> = [label(@title, 14.0, 6.5, :bold)]
  for at, line in @directions { parts.push(label(line, 21.5 + 4.5 * F64(at), 3.2)) }
  parts.extend(@pictures)
  parts.push(label("Made with {@options}", F64(footer_at), 2.6, :faint))
  parts
}

pub fn whole_sheet(contents: Contents) -> Html {
  svg.page(contents.title, contents.laid_out(footer_y))
}

// The lower half is moved down this far, which puts its footer where a whole sheet's is.
const half_height = 132

pub fn shared_sheet(upper: Contents, lower: Contents) -> Html {
  middle = svg.decimal(F64(svg.page_height) / 2.0)
  line: Html = "<path d=\"M-95,{middle}h190\" fill=\"none\" stroke=\"#222\" stroke-width=\"0.3\" stroke-dasharray=\"3 2\"/>"
  footer_at = footer_y - half_height
  moved_down = svg.moved(0, half_height, lower.laid_out(footer_at))
  svg.page("{upper.title}, and {lower.title}", upper.laid_out(footer_at) + [line, moved_down])
}
