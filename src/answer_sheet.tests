import ./labels { bold_number, faint_number, labels_in }
import ./samples { designed, usual }

test "the answer gives each spoke's total and each disc's color and letter" {
  made = designed(usual(7))
  expect page(made).text().count(">= 20<") == 12
  expect [0, 1, 2, 3].map(disc => labels_in(Html.join(caption(made, disc)).text()).join(", ")) == [
    "Disc 1, held still",
    "Disc 2, blue, arrow to D",
    "Disc 3, pink, arrow to F",
    "Disc 4, green, arrow to M",
  ]
}

test "the answer fades all but one number for each place" {
  row = Html.join(discs_taken_apart(designed(usual(3))))
  expect row.text().count(bold_number) == 4 * 12 and row.text().contains(faint_number)
}
