const classic = Product { name: "Classic", country: "US", is_commercial: false }
const fleet = Product { name: "Fleet", country: "US", is_commercial: true }

expect fee_class(classic, :general) == :consumer
expect fee_class(classic, :consumer_only) == :consumer
expect fee_class(fleet, :general) == :commercial
expect fee_class(fleet, :consumer_only) == :non_qualified
