// Replays records one at a time with the random numbers that a call took, so that a claim can say
// that `observe_list` does just what `observe` would.

part of oddness

// The random numbers that this call has taken so far, in order, if none was refused.
spec fn draws_taken() -> [Draw] { to_draw.calls.map(call => call.result else 0.0) }

spec fn draws_of(arrivals: [Arrival]) -> [Draw] { arrivals.flat_map(arrival => arrival.draws) }

data Step { detector: Detector, verdict: Verdict }

// What `observe` leaves and returns if it takes these numbers. This and Step are ordinary code,
// though only claims use them. As a spec function, it would need a proof that `admit` doesn't run
// out of memory.
fn Detector.after(take self, record: [F64], draws: [Draw]) -> Step? {
  proved require draws.size == @draws_needed(0)

  point = @to_point(record) catch _ { return none }
  verdict = @admit(Arrival { point, draws })
  Step { detector: self, verdict }
}

spec data Run { detector: Detector, verdicts: List<Verdict>, taken: Int }

// The same for one record after another, where each takes the next numbers that it needs.
spec fn Detector.one_at_a_time(self, records: [List<F64>], draws: [Draw]) -> Run? {
  record = records.last() else return Run { detector: self, verdicts: [], taken: 0 }
  run = try @one_at_a_time(records[..records.size - 1], draws)
  count = run.detector.draws_needed(0)
  if not (0 <= run.taken <= draws.size - count and count <= Size.max_items()) { return none }
  step = try run.detector.after(record, draws[run.taken..run.taken + count])
  Run { detector: step.detector, verdicts: run.verdicts + [step.verdict], taken: run.taken + count }
}
