import ./numbers { Goal }
import ./samples { designed, hinted, stocked, usual }

const faint_number = "font-size=\"5.5\" font-weight=\"normal\""
const bold_number = "font-size=\"5.5\" font-weight=\"bold\""

fn words_of(line: Html) -> Text { line.text().trim_suffix("</text>").split('>').list()[1] }

test "the answer gives each spoke's total and each disc's color and letter" {
  made = designed(usual(7))
  page = answer_sheet(made)
  expect page.count(">= 20<") == 12
  expect [0, 1, 2, 3].map(disc => caption(made, disc).map(line => words_of(line)).join(", ")) == [
    "Disc 1, held still",
    "Disc 2, blue, arrow to D",
    "Disc 3, pink, arrow to F",
    "Disc 4, green, arrow to M",
  ]
}

test "the answer fades all but one number for each place" {
  row = Html.join(discs_taken_apart(designed(usual(3))))
  expect row.text().count(bold_number) == 4 * 12 and row.text().contains(faint_number)
}

test "a visitor's sheets don't mark the decoys" {
  made = designed(usual(3))
  pages = disc_sheets(made.toy, made.recipe, made.hint()).join("")
  expect pages.count(bold_number) == 4 * 12 + made.decoys().size
    and not pages.contains(faint_number)
}

// Returns what follows `start` in each label that begins with it.
fn labels_after(start: Str, page: Html) -> List<Text> {
  page.text().split_text("\">{start}").list()[1..].map(rest => rest.cut('<').0)
}

test "a stock's sheets name their puzzles, and short ones share" {
  pages = stock_sheets(stocked(usual(7), 3))
  expect pages.map(page => labels_after("Puzzle ", page).join(", ")) == [
    "7: sheet 1 of 2, 7, 7",
    "8: sheet 1 of 2, 8, 8",
    "7: sheet 2 of 2, 7, 7, 8: sheet 2 of 2, 8, 8",
    "9: sheet 1 of 2, 9, 9",
    "9: sheet 2 of 2, 9, 9",
  ]
  expect pages.map(page => page.text().count("stroke-dasharray")) == [0, 0, 1, 0, 0]
  expect labels_after("Made with ", pages[2]) == [options_for(usual(7)), options_for(usual(8))]
}

test "discs that end at 129 mm share a sheet, and those that end at 133 don't" {
  (spokes, pages) = each((18, 1), (20, 2))
  goal = Goal { rings: 2, low: 1, high: 9, target: 10 }
  recipe = Recipe { ..usual(1), discs: 2, spokes: grid.SpokeCount(spokes), goal }
  expect stock_sheets(stocked(recipe, 2)).size == pages
}

// Returns the words between a page's directions and its footer.
fn table_on(page: Html) -> Text {
  labels = page.text().split_text("<text ").list()[4..].map(rest => rest.cut_text("</").0)
  labels[..labels.size - 1].map(each_one => each_one.split('>').list()[1]).join(" ")
}

test "the key heads its columns, and has a row for each toy" {
  [page] = key_sheets(stocked(usual(7), 3)) else panic("it takes one page")
  expect table_on(page) == "Puzzle Disc 2 blue Disc 3 pink Disc 4 green 7 D F M 8 L L L 9 K F B"
  expect labels_after("Made with ", page) == ["{options_for(usual(7))} --count 3"]
}

test "the key has 40 toys to a page" {
  (count, rows) = each((40, "40"), (41, "40 1"))
  pages = key_sheets(stocked(usual(1), stock.ToyCount(count)))
  expect pages.map(page => "{(table_on(page).words().count() - 10) / 4}").join(" ") == rows
}

test "a print job has its own copy of each sheet, in order" {
  pages = stock_sheets(stocked(usual(7), 3))
  copies = svg.print_job("Toys", pages).split_text("<div>").list()[1..]
  expect copies.map(rest => Text(rest.cut_text("</div>").0)) == pages.map(page => page.xml())
}

// Returns the words on each base's rim, which are printed a letter at a time, with no spaces.
fn rims_on(page: Str) -> List<Text> {
  page.split_text("monospace").list()[1..].map(rest => {
    letters = rest.cut_text("\n</g>").0.split_text("</text>").list()
    letters[..letters.size - 1].map(letter => letter.last_bytes(1)).join("")
  })
}

const plain_rim = "TURNTHENUMBERRINGSMAKEEVERYSPOKEADDUPTO20"
const hint_to = "HINT:BLUEDISC(2NDLOWEST),ARROWTO"

test "the rim has a hint only if it's asked for, and the answer's pictures agree" {
  (recipe, rim) = each((usual(7), "{plain_rim}"), (hinted(usual(7)), "{plain_rim}{hint_to}D"))
  made = designed(recipe)
  expect rims_on(disc_sheets(made.toy, made.recipe, made.hint()).join("")) == [rim]
  expect rims_on(answer_sheet(made)) == [rim, rim]
}

test "each toy in a stock has its own hint, and the key's rows are the same" {
  chosen = stocked(hinted(usual(7)), 3)
  expect stock_sheets(chosen).flat_map(page => rims_on(page.text()))
    == ['D', 'L', 'K'].map(letter => "{plain_rim}{hint_to}{letter}")
  expect table_on(key_sheets(chosen)[0]) == table_on(key_sheets(stocked(usual(7), 3))[0])
}

test "every footer of a stock with hints says so" {
  chosen = stocked(hinted(usual(7)), 3)
  footers =
    (stock_sheets(chosen) + key_sheets(chosen)).flat_map(page => labels_after("Made with ", page))
  expect footers.size == 7 and footers.all(footer => footer.words().has("--hint"))
}
