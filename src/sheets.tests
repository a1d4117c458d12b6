import ./samples { designed, usual }

const faint_number = "font-size=\"5.5\" font-weight=\"normal\""
const bold_number = "font-size=\"5.5\" font-weight=\"bold\""

fn words_of(line: Html) -> Text { line.text().trim_suffix("</text>").split('>').list()[1] }

test "the answer gives each spoke's total and each disc's color and letter" {
  made = designed(usual(7))
  page = answer_sheet(made)
  expect page.count(">= 20<") == 12
  expect [0, 1, 2, 3].map(disc => caption(made, disc).map(line => words_of(line)).join(", ")) == [
    "Disc 1, held still",
    "Disc 2, blue, arrow to D",
    "Disc 3, pink, arrow to F",
    "Disc 4, green, arrow to M",
  ]
}

test "the answer fades all but one number for each place" {
  row = Html.join(discs_taken_apart(designed(usual(3))))
  expect row.text().count(bold_number) == 4 * 12 and row.text().contains(faint_number)
}

test "a visitor's sheets don't mark the decoys" {
  made = designed(usual(3))
  pages = disc_sheets(made.toy, made.recipe).join("")
  expect pages.count(bold_number) == 4 * 12 + made.decoys().size
    and not pages.contains(faint_number)
}
