// Compares a detector with one of size 1, whose records are laid end to end by hand.

import oddness { Contribution, Detector, Dimension, Settings, Verdict }
import random
import ./helpers { alarms, any_settings, next_value }

// The numbers of the records in an alarm's shingle, and its score.
data ModelAlarm { arrivals: List<Int>, score: F64 }

type Model {
  dimensions: List<Dimension>,
  settings: Settings,
  plain: Detector,
  run: List<List<F64>> = [],  // Every record that has been observed since the latest gap.
  observed: Int = 0,
  alarms: List<ModelAlarm> = [],
}

fn Model.new(dimensions: [Dimension], settings: Settings) -> Model {
  repeated = List.filled(settings.shingle_size, copy dimensions).flat_map(fields => fields)
  plain = Detector(repeated, Settings { ..settings, shingle_size: 1 })
  Model { dimensions, settings, plain }
}

// Observes a record, and expects the verdict that the real detector gave for it.
fn Model.check(edit self, record: [F64], verdict: Verdict, edit rng: random.Rng) {
  @run.push(record)
  @observed += 1
  if @run.size < @settings.shingle_size {
    breakdown = @dimensions.map(field => Contribution { name: field.name, amount: 0.0 })
    by_age = List.filled(@settings.shingle_size, 0.0)
    expect verdict
      == Verdict { score: 0.0, breakdown, rank: none, is_flagged: false, by_age, is_alarm: false }
    return
  }

  long = @run.last_items(@settings.shingle_size).flat_map(values => values)
  expected = @plain.observe(long, () => rng.float())
  expect verdict.score == expected.score and verdict.rank == expected.rank

  is_added = expected.score >= max(0.25, 1.0 / F64(@settings.sample_size))
    and expected.rank is some(place)
    and place <= @settings.flag_top * @settings.shingle_size
  expect verdict.is_flagged == (expected.is_flagged or is_added)

  expect verdict.breakdown.map(part => part.name) == @dimensions.map(field => field.name)
  expect_split(
    verdict.score,
    verdict.breakdown.map(part => part.amount),
    @dimensions.map(field => {
      expected.breakdown.filter(part => part.name == field.name).sum(part => part.amount)
    }),
  )

  oldest_first = expected.breakdown.chunks(record.size).map(parts => parts.sum(part => part.amount))
  expect_split(verdict.score, verdict.by_age, oldest_first.reversed())

  arrivals = List.filled_by(@settings.shingle_size, age => @observed - age)
  is_old_news = @alarms.last() is some(latest)
    and arrivals.any(number => latest.arrivals.has(number))
    and verdict.score <= 2.0 * latest.score
  expect verdict.is_alarm == (verdict.is_flagged and not is_old_news)
  if verdict.is_alarm { @alarms.push(ModelAlarm { arrivals, score: verdict.score }) }
}

// Expects amounts that add up exactly to the score, and only differ from the model's by rounding.
fn expect_split(score: F64, amounts: [F64], modeled: [F64]) {
  expect amounts.size == modeled.size and amounts.sum() == score
  for i, amount in amounts {
    expect amount >= 0.0
    expect (amount - modeled[i]).abs() <= if modeled[i] == 0.0 { 0.0 } else { 1e-14 * score }
  }
}

test "shingles are judged as one long record would be, whatever comes between them" (seed: u32) {
  var rng = random.new(seed)
  settings = any_settings(edit rng)
  spacing = 1 + rng.below(12)
  dimensions =
    List.filled_by(1 + rng.below(4), d => { Dimension { name: "{d}", scale: 0.1 + rng.float() } })

  var detector = Detector(dimensions, settings), model = Model(dimensions, settings)
  var draws = random.new(seed), model_draws = random.new(seed)
  for _ in 0..150 {
    record = dimensions.map(_ => next_value(spacing, edit rng))
    assessed = detector.assess(record)
    match rng.below(20) {
      0 => {}  // This one is only assessed.
      1 => expect detector.observe(record[1..], () => draws.float()) fails :wrong_size(_, _)
      2 => {
        bad = record[1..] + [F64.nan()]
        expect detector.observe(bad, () => draws.float()) fails :not_finite(_)
      }
      3 if model.run.size >= settings.shingle_size - 1 =>
        expect detector.observe(record, () => 1.0) fails :bad_random(_)
      4 => {
        detector.mark_gap()
        model.run.clear()
      }
      5 => {
        records =
          List.filled_by(rng.below(8), _ => dimensions.map(_ => next_value(spacing, edit rng)))
        verdicts = detector.observe_list(records, () => draws.float())
        expect verdicts.size == records.size
        for i, verdict in verdicts { model.check(records[i], verdict, edit model_draws) }
      }
      else => {
        expect detector.observe(record, () => draws.float()) == assessed
        model.check(record, assessed, edit model_draws)
      }
    }

    expect detector.is_warming_up() == model.plain.is_warming_up()
  }
}
