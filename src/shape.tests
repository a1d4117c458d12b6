test "a window may be two cells wide, but not so wide that its bridge sags" {
  var shape = whole(2, 8)
  expect shape.try_cut(0, 0) and shape.try_cut(0, 1)
  expect not shape.try_cut(0, 2)
  expect shape.has_paper(0, 2)
}

test "the cut that would free an island is refused" {
  var shape = whole(2, 8)
  expect shape.try_cut(1, 7) and shape.try_cut(1, 1)
  expect not shape.try_cut(0, 0)
}

test "two cuts can't meet in a point, even across spoke 0" {
  var shape = whole(3, 8)
  expect shape.try_cut(1, 7)
  expect not shape.try_cut(0, 0) and not shape.try_cut(2, 0)
}

test "a notch may run all the way to the hub" {
  var shape = whole(3, 8)
  expect shape.try_cut(2, 4) and shape.try_cut(1, 4) and shape.try_cut(0, 4)
  expect shape.has_paper(-1, 4) and not shape.has_paper(3, 0)
}

test "the arrow is on the outermost ring's first cell of paper" {
  var shape = whole(2, 8)
  expect shape.try_cut(0, 0) and shape.arrow_spoke() == 0

  shape = whole(2, 8)
  expect shape.try_cut(1, 0) and shape.arrow_spoke() == 1
  expect shape.try_cut(1, 1) and shape.arrow_spoke() == 2
}
