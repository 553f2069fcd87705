// Scores a shingle, and puts its verdict together.

part of oddness

// A score, and the two ways in which it's split.
data Split { score: F64, breakdown: List<Contribution>, by_age: List<F64> }

fn Detector.judge(self, shingle: [Coordinate]) -> Verdict {
  proved require shingle.size == @forest.axis_count

  claim @is_well_split(result)

  Split { score, breakdown, by_age } = @split(@forest.displacement(shingle))
  rank = @history.rank(score)
  is_flagged = @flags(score, rank)
  Verdict { score, breakdown, rank, is_flagged, by_age, is_alarm: @raises_alarm(score, is_flagged) }
}

// Takes an amount for each value of a shingle, and totals them by dimension and by age. Regrouping
// the amounts changes how their sum rounds, so each set of totals is fitted to it again.
fn Detector.split(self, amounts: [F64]) -> Split {
  proved require amounts.size == @forest.axis_count
  proved require every amount in amounts { 0.0 <= amount <= 1.0 }

  proof whole_is_an_amount(amounts)
  var by_dimension = @window.by_dimension(amounts)
  round_parts(edit by_dimension, amounts.sum())
  breakdown = List.filled_by(by_dimension.size, d => {
    Contribution { name: @dimensions[d].name, amount: by_dimension[d] }
  })

  proof total_is_finite(breakdown)
  score = breakdown.sum(part => part.amount)
  var by_age = @window.by_age(amounts)
  round_parts(edit by_age, score)
  Split { score, breakdown, by_age }
}

// The verdict on a record that has no shingle.
fn Detector.blank_verdict(self) -> Verdict {
  claim @is_well_split(result)
  claim result.score == 0.0
    and result.rank is none
    and not result.is_flagged
    and not result.is_alarm

  breakdown = @dimensions.map(field => Contribution { name: field.name, amount: 0.0 })
  proof total_is_zero(breakdown)
  score = breakdown.sum(part => part.amount)
  by_age = List.filled(@window.shingle_size, 0.0)
  Verdict { score, breakdown, rank: none, is_flagged: false, by_age, is_alarm: false }
}
