// Takes a list of records through the two steps of observing, each for the whole list.

part of oddness

fn Detector.check_all(self, records: [List<F64>], random: fn() -> F64) -> List<Arrival> {
  var arrivals = List<Arrival>()
  for position, record in records {
    // The records so far are good, and each has the arrival that `admit_all` needs.
    invariant arrivals.size == position
    invariant every i in 0..position { @accepts(records[i]) }
    invariant every i, held in arrivals { identical(held.point, @to_point(records[i])) }
    invariant every i, held in arrivals { @fits(held, i) }
    invariant identical(draws_taken(), draws_of(arrivals))

    arrival = @check(record, position, random) catch problem {
      fail ListProblem { position, problem }
    }

    arrivals.push(arrival)
  }

  arrivals
}

// `records` are what the arrivals were made from, and only the proof reads them. The claims repeat
// some of `observe_list`'s, which keeps short the proof that an importer's release has to repeat.
fn Detector.admit_all(
  edit self,
  take arrivals: List<Arrival>,
  records: [List<F64>],
) -> List<Verdict> {
  proved require arrivals.size == records.size and every record in records { @accepts(record) }
  proved require every i, held in arrivals { identical(held.point, @to_point(records[i])) }
  proved require every i, held in arrivals { @fits(held, i) }

  spec checked = old arrivals
  spec draws = draws_of(checked)
  claim result.size == records.size and (result.size > 0 or identical(self, old self))
  claim (old self).one_at_a_time(records, draws) is some(run)
    and identical(result, run.verdicts)
    and identical(self, run.detector)
    and run.taken == draws.size

  var verdicts = List<Verdict>()
  for position, arrival in take arrivals {
    invariant (old self).one_at_a_time(records[..position], draws) is some(run)
      and identical(verdicts, run.verdicts)
      and identical(self, run.detector)
      and run.taken == draws_of(checked[..position]).size
    invariant verdicts.size == position
    invariant identical(@dimensions, old @dimensions) and @tree_count() == (old self).tree_count()
    invariant @window.missing() == max((old self).window.missing() - position, 0)
    invariant if position == 0 { identical(self, old self) }

    spec taken = draws_of(checked[..position]).size
    proof draws_are_in_order(checked, position)
    prove arrival.draws.size == @draws_needed(0)
    prove identical(draws[taken..taken + @draws_needed(0)], arrival.draws)
    prove identical(arrival.point, @to_point(records[position]))
    spec before = self
    verdict = @admit(arrival)
    prove before.after(records[position], checked[position].draws) is some(step)
      and identical(step.verdict, verdict)
      and identical(step.detector, self)
    verdicts.push(verdict)
  }

  verdicts
}
