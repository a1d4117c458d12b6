import ./samples { small_toy }

fn ring_seen(toy: Toy, setting: [Int], ring: Int) -> List<Int> {
  List.filled_by(toy.spokes, spoke => Int(toy.number(toy.cell_seen(setting, ring, spoke))))
}

test "the top disc with paper at a place is the one that's seen" {
  expect ring_seen(small_toy(), [0, 0, 0], 0) == [6, 1, 3, 6]
  expect ring_seen(small_toy(), [0, 0, 0], 1) == [4, 6, 9, 7]
}

test "a clockwise turn both hides and reveals numbers" {
  expect ring_seen(small_toy(), [0, 1, 0], 1) == [3, 4, 2, 9]
  expect ring_seen(small_toy(), [0, 0, 1], 0) == [6, 1, 1, 7]
  expect ring_seen(small_toy(), [1, 0, 0], 1) == [4, 3, 9, 2]
}

test "it's solved only when every spoke makes the target" {
  toy = small_toy()
  expect toy.is_solved([0, 1, 2], 10)
  expect not toy.is_solved([0, 1, 2], 11)
  expect toy.total([0, 1, 0], 0) == 10 and not toy.is_solved([0, 1, 0], 10)
}

test "a cell is hidden by paper on any higher disc" {
  toy = small_toy()
  hidden = toy.printed_cells().filter(cell => toy.hides([0, 1, 2], cell))
  expect hidden.map(cell => "{cell.disc}:{cell.ring}{cell.spoke}").join(" ")
    == "0:00 0:01 0:03 0:11 0:13 1:00 1:02"
}
