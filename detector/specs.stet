// The terms that the claims are written in, which are never compiled. Some look like the code that
// they check, and are kept apart from it so that one slip can't change both.

part of oddness

// How many more shingles have to be learned before one can be flagged.
pub spec fn Detector.warm_up_left(self) -> Int {
  (@forest.capacity - @forest.sample.size) + (@history.capacity - @history.scores.size)
}

internal spec fn Detector.tree_count(self) -> Int { @forest.tree_count }

internal spec fn Detector.shingle_size(self) -> Int { @window.shingle_size }

// Whether the next record will have a shingle.
pub spec fn Detector.has_shingle(self) -> Bool { @window.earlier.size == @shingle_size() - 1 }

// Whether the next flag will be compared with an alarm of this score, from this many records ago.
internal spec fn Detector.remembers(self, score: F64, age: Int) -> Bool {
  @alarm is some(alarm) and identical(alarm.score, score) and alarm.age == age
}

internal spec fn Detector.has_alarm(self) -> Bool { @alarm is not none }

// How many records the next one follows, of those that its shingle needs.
internal spec fn Detector.run_length(self) -> Int { @window.earlier.size }

pub spec fn Detector.accepts(self, record: [F64]) -> Bool {
  record.size == @dimensions.size
    and every d, x in record { (x / @dimensions[d].scale).is_finite() }
}

// How many random numbers a record takes, if `ahead` others are observed first.
spec fn Detector.draws_needed(self, ahead: Int) -> Int {
  if @run_length() + ahead >= @shingle_size() - 1 { @tree_count() } else { 0 }
}

spec fn Detector.fits(self, arrival: Arrival, ahead: Int) -> Bool {
  arrival.point.size == @dimensions.size and arrival.draws.size == @draws_needed(ahead)
}

// Whether a part is above 0, and no other is more than three times as large.
spec fn Verdict.blames(self, part: Contribution) -> Bool {
  part.amount > 0.0 and every other in @breakdown { not other.amount > 3.0 * part.amount }
}

spec fn Detector.is_set_to(self, settings: Settings) -> Bool {
  @forest.tree_count == settings.trees
    and @forest.capacity == settings.sample_size
    and @history.capacity == settings.history_size
    and @flag_top == settings.flag_top
    and identical(@always_flag, settings.always_flag)
    and @shingle_size() == settings.shingle_size
}

// Whether the score is finite and not negative, with a part for each dimension and for each age
// that is from 0 up to it, and whether the breakdown adds up to it. That `by_age` does too is left
// to tests, since it rests on a subtraction that doesn't round, and the prover can't see that.
spec fn Detector.is_well_split(self, verdict: Verdict) -> Bool {
  verdict.score.is_finite()
    and verdict.score >= 0.0
    and identical(verdict.score, verdict.breakdown.sum(part => part.amount))
    and verdict.breakdown.size == @dimensions.size
    and verdict.by_age.size == @shingle_size()
    and every d, part in verdict.breakdown {
      part.name == @dimensions[d].name and 0.0 <= part.amount <= verdict.score
    }
    and every amount in verdict.by_age { 0.0 <= amount <= verdict.score }
}

// How many of the top ranks are flagged, for this score.
spec fn Detector.places_for(self, score: F64) -> Int {
  if score >= 0.25 { @flag_top * @shingle_size() } else { @flag_top }
}

spec fn Detector.reaches_always_flag(self, score: F64) -> Bool {
  @always_flag is some(threshold) and score >= threshold
}

spec fn latest<T: Exact>(items: [T], count: Int) -> [T] {
  if 0 <= count < items.size { items[items.size - count..] } else { items }
}
