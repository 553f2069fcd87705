// Facts that the detector's proofs need help with.

part of oddness

// Once the parts are sorted, comparing one with the first says whether it's to blame.
proof fn the_largest_part_decides(verdict: Verdict, parts: [Contribution]) {
  require parts.size > 0 and every part in parts { -parts[0].amount <= -part.amount }
  require every part in verdict.breakdown {
    not part.amount > 0.0 or any held in parts { identical(held, part) }
  }

  require every held in parts {
    held.amount > 0.0 and any part in verdict.breakdown { identical(held, part) }
  }

  spec largest = parts[0].amount
  claim every part in verdict.breakdown { not part.amount > largest }
  claim every part in parts { verdict.blames(part) == (3.0 * part.amount >= largest) }
  claim 3.0 * largest >= largest
}

// The limit only serves the proof: a float as large as 1e55 is so coarse that adding an amount,
// which is at most 1e36, leaves it as it is. So no number of parts can take the total past it.
proof fn total_is_finite(parts: [Contribution]) {
  require every part in parts { tree.is_amount(part.amount) }

  spec total = parts.sum(part => part.amount)
  claim 0.0 <= total <= 1e55 and every part in parts { part.amount <= total }

  if parts.size > 0 { total_is_finite(parts[..parts.size - 1]) }
}

proof fn total_is_zero(parts: [Contribution]) {
  require every part in parts { part.amount == 0.0 }

  claim parts.sum(part => part.amount) == 0.0

  if parts.size > 0 { total_is_zero(parts[..parts.size - 1]) }
}

proof fn whole_is_an_amount(shares: [F64]) {
  require every share in shares { 0.0 <= share <= 1.0 }

  claim tree.is_amount(shares.sum())

  if shares.size > 0 { whole_is_an_amount(shares[..shares.size - 1]) }
}

proof fn draws_are_in_order(arrivals: [Arrival], at: Int) {
  require 0 <= at < arrivals.size

  spec start = draws_of(arrivals[..at]).size
  spec end = start + arrivals[at].draws.size
  claim draws_of(arrivals[..at + 1]).size == end
  claim end <= draws_of(arrivals).size
    and identical(draws_of(arrivals)[start..end], arrivals[at].draws)
}
