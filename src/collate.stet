// Puts a stock's sheets in the order that they're printed, with two short ones to a piece of card.

// How many sheets a toy takes when it's made alone, and whether the last of them is short.
pub data Extent { sheets: Int, ends_short: Bool } where sheets >= 1

// One sheet of one toy. Both are counted from 0.
pub data Part { toy: Int, sheet: Int }

pub type Card = whole(Part) | halves(upper: Part, lower: Part)

spec fn copies_on(card: Card, part: Part) -> Int {
  match card {
    :whole(only) => Int(only == part)
    :halves(upper, lower) => Int(upper == part) + Int(lower == part)
  }
}

spec fn is_a_sheet(toys: [Extent], part: Part) -> Bool {
  0 <= part.toy < toys.size and 0 <= part.sheet < toys[part.toy].sheets
}

spec fn is_short(toys: [Extent], part: Part) -> Bool {
  is_a_sheet(toys, part) and toys[part.toy].ends_short and part.sheet == toys[part.toy].sheets - 1
}

pub fn cards_for(toys: [Extent]) -> List<Card> {
  // Each sheet is printed just once, and nothing else is.
  claim every part: Part {
    result.sum(card => copies_on(card, part)) == Int(is_a_sheet(toys, part))
  }

  // Only short sheets share, and the earlier toy's is on top.
  claim every card in result {
    if card is :halves(upper, lower) {
      is_short(toys, upper) and is_short(toys, lower) and upper.toy < lower.toy
    }
  }

  var cards = List<Card>(), waiting: Part? = none
  for toy, extent in toys {
    for sheet in 0..extent.sheets {
      invariant if waiting is some(held) {
        is_short(toys, held) and (held.toy, held.sheet) < (toy, sheet)
      }

      invariant every other: Part {
        cards.sum(card => copies_on(card, other)) + Int(waiting == other)
          == Int(is_a_sheet(toys, other) and (other.toy, other.sheet) < (toy, sheet))
      }

      part = Part { toy, sheet }
      if sheet < extent.sheets - 1 or not extent.ends_short {
        cards.push(:whole(part))
      } else if waiting is some(upper) {
        cards.push(:halves(upper, part))
        waiting = none
      } else {
        waiting = part
      }
    }
  }

  if waiting is some(odd_one) { cards.push(:whole(odd_one)) }
  cards
}
