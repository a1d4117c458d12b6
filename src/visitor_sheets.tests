import ./answer_sheet
import ./grid
import ./key
import ./labels { bold_number, faint_number, footers_on, labels_after, pieces_between, rims_on }
import ./numbers { Goal }
import ./samples { designed, hinted, stocked, usual }

test "a visitor's sheets don't mark the decoys" {
  made = designed(usual(3))
  pages = Html.join(for_toy(Handout(made))).into_text()
  expect pages.count(bold_number) == 4 * 12 + made.decoys().size
    and not pages.contains(faint_number)
}

test "a stock's sheets name their puzzles, and short ones share" {
  pages = for_stock(stocked(usual(7), 3).handouts())
  expect pages.map(page => labels_after("Puzzle ", page.text()).join(", ")) == [
    "7: sheet 1 of 2, 7, 7",
    "8: sheet 1 of 2, 8, 8",
    "7: sheet 2 of 2, 7, 7, 8: sheet 2 of 2, 8, 8",
    "9: sheet 1 of 2, 9, 9",
    "9: sheet 2 of 2, 9, 9",
  ]
  expect pages.map(page => page.text().count("stroke-dasharray")) == [0, 0, 1, 0, 0]
  expect footers_on(pages[2].text()) == [options_for(usual(7)), options_for(usual(8))]
}

test "discs that end at 129 mm share a sheet, and those that end at 133 don't" {
  (spokes, pages) = each((18, 1), (20, 2))
  goal = Goal { rings: 2, low: 1, high: 9, target: 10 }
  recipe = Recipe { ..usual(1), discs: 2, spokes: grid.SpokeCount(spokes), goal }
  expect for_stock(stocked(recipe, 2).handouts()).size == pages
}

test "a print job has its own copy of each sheet, in order" {
  pages = for_stock(stocked(usual(7), 3).handouts())
  job = svg.print_job("Toys", pages)
  expect pieces_between(job, "<div>", "</div>") == pages.map(page => page.xml())
}

const plain_rim = "TURNTHENUMBERRINGSMAKEEVERYSPOKEADDUPTO20"
const hint_to = "HINT:BLUEDISC(2NDLOWEST),ARROWTO"

test "the rim has a hint only if it's asked for, and the answer's pictures agree" {
  (recipe, rim) = each((usual(7), "{plain_rim}"), (hinted(usual(7)), "{plain_rim}{hint_to}D"))
  made = designed(recipe)
  expect rims_on(Html.join(for_toy(Handout(made))).text()) == [rim]
  expect rims_on(answer_sheet.page(made).text()) == [rim, rim]
}

test "each toy in a stock has its own hint" {
  chosen = stocked(hinted(usual(7)), 3)
  expect for_stock(chosen.handouts()).flat_map(page => rims_on(page.text()))
    == ['D', 'L', 'K'].map(letter => "{plain_rim}{hint_to}{letter}")
}

test "every footer of a stock with hints says so" {
  chosen = stocked(hinted(usual(7)), 3)
  footers =
    (for_stock(chosen.handouts()) + key.pages(chosen)).flat_map(page => footers_on(page.text()))
  expect footers.size == 7 and footers.all(footer => footer.words().has("--hint"))
}
