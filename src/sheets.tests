import ./samples { designed, usual }

const faint_number = "font-size=\"5.5\" font-weight=\"normal\""
const bold_number = "font-size=\"5.5\" font-weight=\"bold\""

test "the answer gives each spoke's total and each disc's turn" {
  made = designed(usual(3))
  page = answer_sheet(made)
  expect page.count(">= 20<") == 12
  for turn in made.answer[1..] { expect page.contains(">{turn} clockwise<") }
}

test "the answer fades all but one number for each place" {
  row = Html.join(discs_taken_apart(designed(usual(3))))
  expect row.text().count(bold_number) == 4 * 12 and row.text().contains(faint_number)
}

test "a visitor's sheets don't mark the decoys" {
  made = designed(usual(3))
  pages = disc_sheets(made.toy, made.recipe).join("")
  expect pages.count(bold_number) == 4 * 12 + made.decoys().size
    and not pages.contains(faint_number)
}
