// This file is only here for its proofs. The package's users can't import it.

// These cover the whole package, and the first also rules out running out of stack. If they were in
// oddness.stet, every program that imports it would have to repeat the proofs to make a release.
must not panic
must terminate

import ./oddness { Detector, Dimension, Settings, Verdict }

// Whatever a new detector is given, it flags none of its first `sample_size` + `history_size`
// shingles. This returns the position of the first record that's flagged.
//
// The claims of `observe` are proved for the closures that it's given here, so this one can return
// any floats at all, including those that are refused.
pub fn first_flag(
  dimensions: [Dimension],
  settings: Settings,
  records: [List<F64>],
  edit numbers: Deque<F64>,
) -> Int? {
  require not dimensions.is_empty(), settings.shingle_size <= Size.largest() / dimensions.size

  spec unshingled = settings.shingle_size - 1
  spec warm_up = settings.sample_size + settings.history_size
  claim if succeeds and result is some(at) { at >= unshingled + warm_up }

  var detector = Detector(dimensions, settings)
  for at, record in records {
    invariant detector.shingle_size() == settings.shingle_size
    invariant detector.run_length() == min(at, unshingled)
    invariant detector.warm_up_left() == max(warm_up - max(at - unshingled, 0), 0)

    verdict = detector.observe(record, () => numbers.pop_front() else F64.nan())
    if verdict.is_flagged { return at }
  }

  none
}

// A record that scores at least as high as another never ranks behind it, or misses a flag that the
// other would get.
pub proof fn odder_ranks_no_worse(detector: Detector, odder: [F64], other: [F64]) {
  claim if detector.assess(odder) returns high and detector.assess(other) returns low {
    if high.score >= low.score and low.rank is some(behind) {
      high.rank is some(ahead) and ahead <= behind and (high.is_flagged or not low.is_flagged)
    }
  }
}

// A good record that has a shingle takes one random number for each tree, and is refused just when
// one of those is out of range. A bad record takes none, and nor does one that has no shingle.
pub fn observe_with(edit detector: Detector, record: [F64], edit numbers: Deque<F64>) {
  proved require numbers.size >= detector.tree_count()

  spec trees = (old detector).tree_count()
  spec has_shingle = (old detector).has_shingle()
  spec is_good = (old detector).accepts(record)
  spec offered = old numbers.items()
  claim if has_shingle {
    succeeds == (is_good and every i in 0..trees { 0.0 <= offered[i] < 1.0 })
  }

  claim if has_shingle and succeeds { numbers.size == offered.size - trees }
  claim if not has_shingle { succeeds == is_good and numbers.size == offered.size }
  claim if not is_good { numbers.size == offered.size }

  _ = detector.observe(record, () => numbers.pop_front() else F64.nan())
}

// A list of good records is never refused, so long as its random numbers are in range. As above,
// the claims of `observe_list` are proved for this closure, which can return any floats at all.
pub fn observe_list_with(edit detector: Detector, records: [List<F64>], edit numbers: Deque<F64>) {
  spec are_in_range = every number in old numbers.items() { 0.0 <= number < 1.0 }
  claim if are_in_range {
    succeeds == every record in records { (old detector).accepts(record) }
  }

  _ = detector.observe_list(records, () => {
    invariant if are_in_range {
      every number in numbers.items() { 0.0 <= number < 1.0 }
    }

    numbers.pop_front() else 0.0
  })
}

pub type Event = arrival(List<F64>) | gap

// No flag goes unreported. Whatever gaps and refusals a stream has, each flagged record is an
// alarm, or has one in its shingle that scored at least half as much. This returns the verdicts of
// the records that weren't refused.
pub fn observe_stream(
  dimensions: [Dimension],
  settings: Settings,
  events: [Event],
  edit numbers: Deque<F64>,
) -> List<Verdict> {
  require not dimensions.is_empty(), settings.shingle_size <= Size.largest() / dimensions.size

  claim every at in 0..result.size { is_reported(result, at, settings.shingle_size) }

  var detector = Detector(dimensions, settings), verdicts = List<Verdict>()
  spec var latest = 0
  for event in events {
    invariant every at in 0..verdicts.size { is_reported(verdicts, at, settings.shingle_size) }
    invariant if detector.has_alarm() {
      0 <= latest < verdicts.size
        and verdicts[latest].is_alarm
        and detector.remembers(verdicts[latest].score, verdicts.size - 1 - latest)
    }

    match event {
      :gap => detector.mark_gap()
      :arrival(record) => {
        verdict = detector.observe(record, () => numbers.pop_front() else F64.nan()) catch _ {
          continue
        }

        spec latest = if verdict.is_alarm { verdicts.size } else { latest }
        verdicts.push(verdict)
      }
    }
  }

  verdicts
}

spec fn is_reported(verdicts: [Verdict], at: Int, shingle_size: Int) -> Bool {
  if not 0 <= at < verdicts.size { return false }
  not verdicts[at].is_flagged or verdicts[at].is_alarm or any earlier in 0..at {
    at - earlier < shingle_size
      and verdicts[earlier].is_alarm
      and verdicts[at].score <= 2.0 * verdicts[earlier].score
  }
}
