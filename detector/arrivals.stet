// Observes a record in two steps. The first can refuse it and changes nothing, and the second makes
// the changes and can't fail.

part of oddness

// A record that has been checked and scaled, with a draw for each tree if it will have a shingle.
data Arrival { point: Point, draws: List<Draw> }

// Does all of observing that can be refused, for a record that has `ahead` others still to be
// admitted before it.
fn Detector.check(self, record: [F64], ahead: Size, random: fn() -> F64) -> Arrival {
  point = @to_point(record)
  count = if ahead >= @window.missing() { @forest.tree_count } else { 0 }
  Arrival { point, draws: List.filled_by(count, _ => to_draw(random())) }
}

// Does the rest of observing, which can't fail.
fn Detector.admit(edit self, take arrival: Arrival) -> Verdict {
  proved require @fits(arrival, 0)

  Arrival { point, draws } = take arrival
  shingle = @window.shingle(point) else {
    @window.add(point)
    return @blank_verdict()
  }

  verdict = @judge(shingle)

  // Scores against a part-filled sample run high, and would hide the first odd records.
  if @forest.is_full() { @history.add(verdict.score) }
  @forest.learn(shingle, draws)
  @window.add(point)
  @alarm = @alarm_after(verdict)
  verdict
}

fn Detector.to_point(self, record: [F64]) -> Point {
  // Without these, an importer's search can't prove that a list of good records isn't refused.
  claim succeeds == @accepts(record)
  claim never fails :bad_random(_)

  claim if succeeds { result.size == @dimensions.size }
  claim if succeeds {
    result.size == record.size and every d, x in result { x == record[d] / @dimensions[d].scale }
  }

  if record.size != @dimensions.size { fail Problem.wrong_size(record.size, @dimensions.size) }
  List.filled_by(record.size, d => {
    Coordinate.of(record[d] / @dimensions[d].scale)
      else fail Problem.not_finite(@dimensions[d].name)
  })
}

fn to_draw(number: F64) -> Draw { Draw.of(number) else fail Problem.bad_random(number) }
