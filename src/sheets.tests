import ./grid
import ./labels {
  bold_number, faint_number, footers_on, labels_after, labels_in, pieces_between, rims_on,
}
import ./numbers { Goal }
import ./samples { designed, hinted, stocked, usual }

test "a visitor's sheets don't mark the decoys" {
  made = designed(usual(3))
  pages = Html.join(disc_sheets(Handout(made))).into_text()
  expect pages.count(bold_number) == 4 * 12 + made.decoys().size
    and not pages.contains(faint_number)
}

test "a stock's sheets name their puzzles, and short ones share" {
  pages = stock_sheets(stocked(usual(7), 3).handouts())
  expect pages.map(page => labels_after("Puzzle ", page.text()).join(", ")) == [
    "7: sheet 1 of 2, 7, 7",
    "8: sheet 1 of 2, 8, 8",
    "7: sheet 2 of 2, 7, 7, 8: sheet 2 of 2, 8, 8",
    "9: sheet 1 of 2, 9, 9",
    "9: sheet 2 of 2, 9, 9",
  ]
  expect pages.map(page => page.text().count("stroke-dasharray")) == [0, 0, 1, 0, 0]
  expect footers_on(pages[2].text()) == [options_for(usual(7)), options_for(usual(8))]
}

test "discs that end at 129 mm share a sheet, and those that end at 133 don't" {
  (spokes, pages) = each((18, 1), (20, 2))
  goal = Goal { rings: 2, low: 1, high: 9, target: 10 }
  recipe = Recipe { ..usual(1), discs: 2, spokes: grid.SpokeCount(spokes), goal }
  expect stock_sheets(stocked(recipe, 2).handouts()).size == pages
}

// Returns the words between a key's directions and its footer.
fn table_on(page: Html) -> Text {
  words = labels_in(page.text())
  last_direction =
    words.find_where(line => line.starts_with(how_to_uncover)) else panic("no directions")
  footer = words.find_where(line => line.starts_with("Made with ")) else panic("no footer")
  words[last_direction + 1..footer].join(" ")
}

const usual_headings = "Puzzle Disc 2 blue Disc 3 pink Disc 4 green"

test "the key heads its columns, and has a row for each toy" {
  [page] = key_sheets(stocked(usual(7), 3)) else panic("it takes one page")
  expect table_on(page) == "{usual_headings} 7 D F M 8 L L L 9 K F B"
  expect footers_on(page.text()) == ["{options_for(usual(7))} --count 3"]
}

// Counts the rows for usual toys, each of which has a puzzle's number and three letters.
fn rows_on(page: Html) -> Int {
  words = table_on(page)
  rows = words.strip_prefix(usual_headings) else panic("every page heads its columns")
  rows.words().count() / 4
}

test "the key has 40 toys to a page" {
  (count, rows) = each((40, "40"), (41, "40 1"))
  pages = key_sheets(stocked(usual(1), stock.ToyCount(count)))
  expect pages.map(page => "{rows_on(page)}").join(" ") == rows
}

test "a print job has its own copy of each sheet, in order" {
  pages = stock_sheets(stocked(usual(7), 3).handouts())
  job = svg.print_job("Toys", pages)
  expect pieces_between(job, "<div>", "</div>") == pages.map(page => page.xml())
}

const plain_rim = "TURNTHENUMBERRINGSMAKEEVERYSPOKEADDUPTO20"
const hint_to = "HINT:BLUEDISC(2NDLOWEST),ARROWTO"

test "the rim has a hint only if it's asked for, and the answer's pictures agree" {
  (recipe, rim) = each((usual(7), "{plain_rim}"), (hinted(usual(7)), "{plain_rim}{hint_to}D"))
  made = designed(recipe)
  expect rims_on(Html.join(disc_sheets(Handout(made))).text()) == [rim]
  expect rims_on(answer_sheet.page(made).text()) == [rim, rim]
}

test "each toy in a stock has its own hint, and the key's rows are the same" {
  chosen = stocked(hinted(usual(7)), 3)
  expect stock_sheets(chosen.handouts()).flat_map(page => rims_on(page.text()))
    == ['D', 'L', 'K'].map(letter => "{plain_rim}{hint_to}{letter}")
  expect table_on(key_sheets(chosen)[0]) == table_on(key_sheets(stocked(usual(7), 3))[0])
}

test "every footer of a stock with hints says so" {
  chosen = stocked(hinted(usual(7)), 3)
  footers =
    (stock_sheets(chosen.handouts()) + key_sheets(chosen)).flat_map(page => footers_on(page.text()))
  expect footers.size == 7 and footers.all(footer => footer.words().has("--hint"))
}
