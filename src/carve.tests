// Grows a region outward from the hub, and returns whether it takes in all the paper.
fn floods_from_hub(carved: Shape) -> Bool {
  spokes = carved.spokes()
  var paper = Set<(Int, Int)>(), waiting = List<(Int, Int)>()
  for spoke in 0..spokes {
    waiting.push((0, spoke))
    for ring in 0..carved.reach() {
      if carved.has_paper(ring, spoke) { paper.add((ring, spoke)) }
    }
  }

  while waiting.pop() is some((ring, spoke)) {
    if not paper.has((ring, spoke)) { continue }
    _ = paper.swap_remove((ring, spoke))
    waiting.extend([(ring - 1, spoke), (ring + 1, spoke)])
    waiting.extend([(ring, (spoke + 1) % spokes), (ring, (spoke + spokes - 1) % spokes)])
  }

  paper.is_empty()
}

test "a carved disc is one piece" (
  seed: u32,
  reach: Reach,
  spokes: SpokeCount,
  openings: Openings,
) {
  var rng = random.new(seed)
  expect floods_from_hub(random_shape(edit rng, reach, spokes, openings))
}

test "every ring has a gap, and keeps at least half of its paper" (
  seed: u32,
  reach: Reach,
  spokes: SpokeCount,
  openings: Openings,
) {
  var rng = random.new(seed)
  carved = random_shape(edit rng, reach, spokes, openings)
  for ring in 0..reach {
    gaps = List.filled_by(spokes, spoke => carved.has_paper(ring, spoke)).count(paper => not paper)
    expect 1 <= gaps <= spokes / 2
  }
}

test "without windows, scissors reach every cut" (seed: u32, reach: Reach, spokes: SpokeCount) {
  var rng = random.new(seed)
  carved = random_shape(edit rng, reach, spokes, :notches_only)
  for ring in 0..reach {
    for spoke in 0..spokes {
      expect carved.has_paper(ring, spoke) or not carved.has_paper(ring + 1, spoke)
    }
  }
}

test "no gap is three cells wide" (
  seed: u32,
  reach: Reach,
  spokes: SpokeCount,
  openings: Openings,
) {
  var rng = random.new(seed)
  carved = random_shape(edit rng, reach, spokes, openings)
  for ring in 0..reach {
    for spoke in 0..spokes {
      expect [0, 1, 2].any(offset => carved.has_paper(ring, (spoke + offset) % spokes))
    }
  }
}
