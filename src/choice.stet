// Chooses a card's product from the ranges that match it.
import ./ranges { Product, Range }

pub type NoWinner = no_range | tie

pub spec fn is_longest(range: Range, matches: [Range]) -> Bool {
  every other in matches { other.start.size <= range.start.size }
}

pub spec fn has_tie(matches: [Range]) -> Bool {
  any first in matches {
    any second in matches {
      is_longest(first, matches) and is_longest(second, matches) and first.product != second.product
    }
  }
}

// The product is that of a longest range, and no range that's as long says otherwise.
pub spec fn is_winner(product: Product, matches: [Range]) -> Bool {
  (any range in matches { is_longest(range, matches) }) and every range in matches {
    if is_longest(range, matches) { range.product == product }
  }
}

pub fn winning_product(matches: [Range]) -> Product {
  claim if succeeds { is_winner(result, matches) }
  claim (fails NoWinner.no_range) == matches.is_empty()
  claim (fails NoWinner.tie) == has_tie(matches)
  claim never panics

  longest = matches.max_by(range => range.length()) else fail NoWinner.no_range
  if matches.any(range => range.length() == longest.length() and range.product != longest.product) {
    fail NoWinner.tie
  }

  longest.product
}
