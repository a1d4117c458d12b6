import ./labels { footers_on, labels_in }
import ./samples { hinted, stocked, usual }

// Returns the words between a key's directions and its footer.
fn table_on(page: Html) -> Text {
  words = labels_in(page.text())
  last_direction =
    words.find_where(line => line.starts_with(how_to_uncover)) else panic("no directions")
  footer = words.find_where(line => line.starts_with("Made with ")) else panic("no footer")
  words[last_direction + 1..footer].join(" ")
}

const usual_headings = "Puzzle Disc 2 blue Disc 3 pink Disc 4 green"

test "the key heads its columns, and has a row for each toy" {
  [page] = pages(stocked(usual(7), 3)) else panic("it takes one page")
  expect table_on(page) == "{usual_headings} 7 D F M 8 L L L 9 K F B"
  expect footers_on(page.text()) == ["{options_for(usual(7))} --count 3"]
}

// Counts the rows for usual toys, each of which has a puzzle's number and three letters.
fn rows_on(page: Html) -> Int {
  words = table_on(page)
  rows = words.strip_prefix(usual_headings) else panic("every page heads its columns")
  rows.words().count() / 4
}

test "the key has 40 toys to a page" {
  (count, rows) = each((40, "40"), (41, "40 1"))
  sheets = pages(stocked(usual(1), stock.ToyCount(count)))
  expect sheets.map(page => "{rows_on(page)}").join(" ") == rows
}

test "the key's rows are the same with hints" {
  expect table_on(pages(stocked(hinted(usual(7)), 3))[0])
    == table_on(pages(stocked(usual(7), 3))[0])
}
