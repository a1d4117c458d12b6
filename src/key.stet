// A stock's key, which stays at the stall in place of its toys' answer sheets.
import markup
import ./answer_sheet { how_to_set, how_to_uncover }
import ./arrows { letters_of }
import ./drawing
import ./frame { Contents, options_for, whole_sheet }
import ./puzzle { DiscCount, Puzzle }
import ./stock { Stock }
import ./svg { decimal, label }

pub const rows_per_page = 40

const column_width = 28
const heading_y = 41.0
const first_row_y = 49.5
const row_height = 5.3

// The puzzle's number takes the base's column, since the base is held still.
fn in_column(disc: Int, discs: DiscCount, parts: [Html]) -> Html {
  svg.moved(column_width * (2 * disc + 1 - discs) / 2, 0, parts)
}

// Returns a patch of color, centered on `x = 0` and on `y`.
fn patch(y: F64, width: Int, height: F64, fill: Str) -> Html {
  (side, top, bottom) = (width / 2, decimal(y - height / 2.0), decimal(y + height / 2.0))
  "<path d=\"M{-side},{top}h{width}L{side},{bottom}h{-width}L{-side},{top}Z\" fill=\"{fill}\"/>"
}

fn headings(discs: DiscCount) -> List<Html> {
  var cells: List<Html> = [in_column(0, discs, [label("Puzzle", heading_y, 3.8, :bold)])]
  for disc in 1..discs {
    color = drawing.color(disc)
    swatch = patch(heading_y, column_width, 10.0, color.fill)
    name = label("Disc {disc + 1}", heading_y - 2.1, 3.8, :bold)
    cells.push(in_column(disc, discs, [swatch, name, label(color.name, heading_y + 2.2, 3.4)]))
  }

  cells
}

// Every second row is shaded, to lead the eye across.
fn row(made: Puzzle, index: Int) -> List<Html> {
  discs = made.recipe.discs
  y = first_row_y + row_height * F64(index)
  var cells = List<Html>()
  if index % 2 == 1 {
    cells.push(patch(y, column_width * discs, row_height, "#e8e8e8"))
  }

  cells.push(in_column(0, discs, [label("{made.recipe.seed}", y, 3.8)]))
  for at, letter in letters_of(made) {
    cells.push(in_column(at + 1, discs, [label("{letter}", y, 3.8, :bold)]))
  }

  cells
}

fn table_of(toys: [Puzzle]) -> List<Html> {
  require 1 <= toys.size <= rows_per_page

  var cells = headings(toys[0].recipe.discs)
  for index, made in toys { cells.extend(row(made, index)) }
  cells
}

pub fn pages(chosen: Stock) -> List<Html> {
  groups = chosen.toys.chunks(rows_per_page).list()
  List.filled_by(groups.size, page => whole_sheet(Contents {
    title: "The answers: page {page + 1} of {groups.size}",
    directions: [how_to_set, "{how_to_uncover} A puzzle's number is on its top disc."],
    pictures: table_of(groups[page]),
    options: "{options_for(chosen.recipe)} --count {chosen.toys.size}",
  }))
}
