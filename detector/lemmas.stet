// Facts that the detector's proofs need help with.

part of oddness

proof fn total_is_finite(parts: [Contribution]) {
  require every part in parts { tree.is_amount(part.amount) }

  spec total = parts.sum(part => part.amount)
  claim 0.0 <= total <= 1e55 and every part in parts { part.amount <= total }

  if parts.size > 0 { total_is_finite(parts[..parts.size - 1]) }
}

proof fn total_is_zero(parts: [Contribution]) {
  require every part in parts { part.amount == 0.0 }

  claim parts.sum(part => part.amount) == 0.0

  if parts.size > 0 { total_is_zero(parts[..parts.size - 1]) }
}

proof fn whole_is_an_amount(shares: [F64]) {
  require every share in shares { 0.0 <= share <= 1.0 }

  claim tree.is_amount(shares.sum())

  if shares.size > 0 { whole_is_an_amount(shares[..shares.size - 1]) }
}

proof fn draws_are_in_order(arrivals: [Arrival], at: Int) {
  require 0 <= at < arrivals.size

  spec start = draws_of(arrivals[..at]).size
  spec end = start + arrivals[at].draws.size
  claim draws_of(arrivals[..at + 1]).size == end
  claim end <= draws_of(arrivals).size
    and identical(draws_of(arrivals)[start..end], arrivals[at].draws)
}
