import ./samples { designed, disc_of, toy_of, usual }

test "a notch is cut down to the hub, between the spokes" {
  stack = toy_of([disc_of(["1 1 1 1", "1 1 1 1"]), disc_of(["1 . 1 1"])])
  notch = "M12.02,-12.02A17,17 0 0 1 12.02,12.02L19.09,19.09"
  rest =
    "A27,27 0 0 1 -19.09,19.09A27,27 0 0 1 -19.09,-19.09A27,27 0 0 1 19.09,-19.09L12.02,-12.02Z"
  expect cut_path(stack, 1) == "{notch}{rest}"
}

test "6 and 9 are underlined, and 8 isn't" {
  (number, is_underlined) = each((6, true), (9, true), (8, false))
  drawn = number_label(Number(number), Cell { disc: 0, ring: 1, spoke: 3 }, 12, :bold)
  expect drawn.text().starts_with("<g transform=\"rotate(90)\">")
  expect drawn.text().contains("<path") == is_underlined
}

test "a disc has a number on each cell of paper, and the top one gives the target" {
  made = designed(usual(1))
  top = disc(Handout(made), 3).into_text()
  expect top.count("font-size=\"5.5\"") == made.toy.discs[3].shape.paper_cells().size
  expect top.contains(">makes 20<") and top.contains(">Disc 4 of 4<")
}
