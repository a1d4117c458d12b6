// Puts a stock's sheets in the order that they're printed, with two short ones to a piece of card.

// How many sheets a toy takes when it's made alone, and whether the last of them is short.
pub data Extent { sheets: Int, ends_short: Bool } where sheets >= 1

// One sheet of one toy. Both are counted from 0.
pub data Part { toy: Int, sheet: Int }

pub type Card = whole(Part) | halves(upper: Part, lower: Part)

pub fn cards_for(toys: [Extent]) -> List<Card> {
  var cards = List<Card>(), waiting: Part? = none
  for toy, extent in toys {
    for sheet in 0..extent.sheets {
      part = Part { toy, sheet }
      if sheet < extent.sheets - 1 or not extent.ends_short {
        cards.push(:whole(part))
      } else if waiting is some(upper) {
        cards.push(:halves(upper, part))
        waiting = none
      } else {
        waiting = part
      }
    }
  }

  if waiting is some(odd_one) { cards.push(:whole(odd_one)) }
  cards
}
