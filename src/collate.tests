// Writes the second sheet of the first toy as "A2".
fn name_of(part: Part) -> Text { "{Char("ABCD"[part.toy])}{part.sheet + 1}" }

test "short sheets pair off in order, after both toys' other sheets" {
  (toys, sheets, ends_short, order) = each(
    (3, 2, true, "A1 B1 A2/B2 C1 C2"),
    (4, 3, true, "A1 A2 B1 B2 A3/B3 C1 C2 D1 D2 C3/D3"),
    (3, 1, true, "A1/B1 C1"),
    (2, 2, false, "A1 A2 B1 B2"),
  )

  names = cards_for(List.filled(toys, Extent { sheets, ends_short })).map(card => match card {
    :whole(part) => name_of(part)
    :halves(upper, lower) => "{name_of(upper)}/{name_of(lower)}"
  })

  expect names.join(" ") == order
}
