// Decides which fee class a product gets on a merchant's program.
import ./ranges { Product }

pub table FeeClass | label: Str {
  consumer         | "consumer"
  commercial       | "commercial"
  non_qualified    | "non-qualified"
}

// A program that has a fallback is consumer-only, and gives that class to commercial cards.
pub table Program | fallback: FeeClass? {
  general         | none
  consumer_only   | :non_qualified
}

pub fn fee_class(product: Product, program: Program) -> FeeClass {
  claim if product.is_commercial and program.fallback is some(fallback) {
    result == fallback and result != :commercial
  }

  // Nobody else is downgraded.
  claim if not product.is_commercial { result == :consumer }
  claim if product.is_commercial and program == :general { result == :commercial }

  // The harm: a consumer-only merchant is never quoted the commercial class, whatever the card.
  claim if program == :consumer_only { result != :commercial }

  if product.is_commercial { program.fallback else :commercial } else { :consumer }
}
