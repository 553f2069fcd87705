// Scores how unusual each record in a stream is, with a random cut forest over the latest records,
// and names the dimensions that are responsible.
//
// This file has the detector's public calls, each with the claims that are proved of it.

pub module

// The types that the calls take and return.
part detector/settings, detector/verdict, detector/problems

// The rules and steps that they follow.
part detector/scores, detector/flags, detector/alarms, detector/arrivals, detector/lists

// What only the proofs need.
part detector/specs, detector/replay, detector/lemmas

import ./arithmetic { round_parts }
import ./forest/bounds { Coordinate, Draw, Point }
import ./forest/forest { Forest }
import ./forest/tree
import ./history { History }
import ./window { Window }

pub type Detector {
  dimensions: List<Dimension>,
  window: Window,
  forest: Forest,
  history: History,
  flag_top: Positive,
  always_flag: Threshold?,
  alarm: Alarm?,  // The latest, for as long as the next shingle shares a record with its own.
}
  claim @flag_top <= @history.capacity
  claim @dimensions.size == @window.dimensions
  claim @forest.axis_count == @window.shingle_size * @window.dimensions
  claim @history.scores.size == 0 or @forest.is_full()
  claim if @alarm is some(alarm) { alarm.age < @window.shingle_size - 1 and @has_shingle() }

pub fn Detector.new(dimensions: [Dimension], settings: Settings = Settings {}) -> Detector {
  require not dimensions.is_empty()
  require settings.shingle_size <= Size.largest() / dimensions.size  // A shingle is one list.

  claim result.warm_up_left() == settings.sample_size + settings.history_size
  claim result.forest.sample.size == 0 and identical(result.dimensions, dimensions)
  claim result.window.earlier.size == 0 and result.alarm is none
  claim result.is_set_to(settings)

  Detector {
    dimensions,
    window: Window(dimensions.size, settings.shingle_size),
    forest: Forest(settings.shingle_size * dimensions.size, settings.trees, settings.sample_size),
    history: History(settings.history_size),
    flag_top: settings.flag_top,
    always_flag: settings.always_flag,
    alarm: none,
  }
}

// Warm-up lasts for the first `sample_size` + `history_size` shingles, and none of them is flagged.
pub fn Detector.is_warming_up(self) -> Bool {
  claim result == (@warm_up_left() > 0)

  not @history.is_full()
}

// Scores a record's shingle, and then learns it. The record has a value for each dimension, in
// their order. `random` is called once for each tree, and returns a uniform number from 0 up to but
// not including 1. A record that has no shingle scores 0, and is only kept for those to come.
pub fn Detector.observe(edit self, record: [F64], random: fn() -> F64) -> Verdict fails Problem {
  // The verdict is the one from before the record was learned.
  claim if succeeds { identical(result, (old self).assess(record)) }
  claim if fails { identical(self, old self) }
  claim if (old self).accepts(record) { succeeds or fails :bad_random(_) } else { fails }
  claim if fails :bad_random(number) { (old self).accepts(record) and not 0.0 <= number < 1.0 }

  // The record is kept for as long as a shingle could hold it.
  spec has_shingle = (old self).has_shingle()
  claim if succeeds {
    identical(
      @window.earlier.items(),
      latest(old @window.earlier.items() + [(old self).to_point(record)], @shingle_size() - 1),
    )
  }

  // Its shingle joins the sample, and its score joins the history once the sample is full.
  claim if succeeds and has_shingle {
    identical(
      @forest.sample.items(),
      latest(
        old @forest.sample.items() + [(old self).window.joined((old self).to_point(record))],
        @forest.capacity,
      ),
    )
  }

  claim if succeeds and has_shingle and (old self).forest.is_full() {
    identical(
      @history.scores.items(),
      latest(old @history.scores.items() + [result.score], @history.capacity),
    )
  }

  claim if succeeds and has_shingle { @warm_up_left() == max((old self).warm_up_left() - 1, 0) }
  claim if not has_shingle {
    identical(@forest, old @forest) and identical(@history, old @history)
  }

  claim identical(@dimensions, old @dimensions)
  claim every settings: Settings { @is_set_to(settings) == (old self).is_set_to(settings) }

  // The latest alarm is remembered until the next shingle would share no record with its own.
  claim if succeeds and result.is_alarm {
    identical(
      @alarm,
      if @shingle_size() > 1 { Alarm { score: result.score, age: 0 } } else { none },
    )
  }

  claim if succeeds and not result.is_alarm {
    if old @alarm is some(earlier) and earlier.age + 2 < @shingle_size() {
      @alarm is some(kept) and identical(kept.score, earlier.score) and kept.age == earlier.age + 1
    } else {
      @alarm is none
    }
  }

  // `observe_list` is proved to repeat this step.
  claim if succeeds {
    draws_taken().size == (old self).draws_needed(0)
      and (old self).after(record, draws_taken()) is some(step)
      and identical(result, step.verdict)
      and identical(self, step.detector)
  }

  arrival = @check(record, 0, random)
  prove identical(draws_taken(), arrival.draws)
  @admit(arrival)
}

// Observes the records in turn, oldest first, and returns a verdict for each. If one can't be
// observed, none of them is.
pub fn Detector.observe_list(edit self, records: [List<F64>], random: fn() -> F64) -> List<Verdict>
    fails ListProblem {
  // It gives the verdicts, and leaves the detector, as `observe` would with the same numbers.
  claim if succeeds {
    (old self).one_at_a_time(records, draws_taken()) is some(run)
      and identical(result, run.verdicts)
      and identical(self, run.detector)
      and run.taken == draws_taken().size
  }

  claim if succeeds {
    result.size == records.size and every record in records { (old self).accepts(record) }
  }

  claim if fails or records.is_empty() { identical(self, old self) }

  // A refusal names the first record that can't be observed, and says what's wrong with it.
  claim if fails ListProblem { position, problem } {
    0 <= position < records.size
      and every i in 0..position { @accepts(records[i]) }
      and if @accepts(records[position]) {
        problem is :bad_random(number) and not 0.0 <= number < 1.0
      } else {
        @assess(records[position]) fails alone and identical(problem, alone)
      }
  }

  // They're all checked before the first edit. Keeping a copy of the detector to go back to would
  // make a short list slow.
  arrivals = @check_all(records, random)
  @admit_all(arrivals, records)
}

// Returns what `observe` would, without learning the record. It needs no random numbers, since the
// score is an average over every way that the record could be inserted.
pub fn Detector.assess(self, record: [F64]) -> Verdict fails Problem {
  claim succeeds == @accepts(record)

  // A refusal says what's wrong with the record.
  claim (record.size != @dimensions.size) == fails :wrong_size(_, _)
  claim if fails :wrong_size(given, wanted) { given == record.size and wanted == @dimensions.size }
  claim if fails :not_finite(name) {
    any d, field in @dimensions {
      field.name == name and not (record[d] / field.scale).is_finite()
    }
  }

  // The score is finite and isn't negative, and the same goes for its parts.
  claim if succeeds { @is_well_split(result) }
  claim if succeeds and not @has_shingle() { result.score == 0.0 }

  // There's a rank just when warm-up is over and there's a shingle. It counts the record itself,
  // and the scores in the full history that are as high as its own.
  claim if succeeds {
    (result.rank is none) == (@warm_up_left() > 0 or not @has_shingle())
  }

  claim if succeeds and result.rank is some(place) {
    @history.scores.size == @history.capacity
      and place == 1 + @history.scores.items().count(earlier => earlier >= result.score)
      and 1 <= place <= @history.capacity + 1
  }

  // Nothing is flagged without a rank, or with a score below 1 / `sample_size`. Any other record is
  // flagged just if its rank is among the top places, or it reaches `always_flag`.
  claim if succeeds {
    result.is_flagged
      == (result.rank is some(place)
        and result.score >= 1.0 / F64(@forest.capacity)
        and (place <= @places_for(result.score) or @reaches_always_flag(result.score)))
  }

  // Every flag is an alarm, unless it overlaps the latest one and scores at most twice as much.
  claim if succeeds {
    result.is_alarm
      == (result.is_flagged and not (@alarm is some(alarm) and result.score <= 2.0 * alarm.score))
  }

  shingle = @window.shingle(@to_point(record)) else return @blank_verdict()
  @judge(shingle)
}

// Says that the next record doesn't follow the last, as after an outage. As at the start, the next
// `shingle_size` - 1 records have no shingle. All that has been learned is kept.
pub fn Detector.mark_gap(edit self) {
  claim @window.earlier.size == 0 and @alarm is none
  claim identical(@forest, old @forest) and identical(@history, old @history)
  claim identical(@dimensions, old @dimensions)
  claim every settings: Settings { @is_set_to(settings) == (old self).is_set_to(settings) }

  @window.clear()
  @alarm = none
}
