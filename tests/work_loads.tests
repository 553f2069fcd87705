// The loads that test/work.sh measures, to check that streams which repeat themselves aren't slow.

import math { tau }
import oddness { Detector, Dimension, Settings, Verdict }
import random
import ./helpers { level }

pub type Wave = pulse | sine

// Warms up with a shingle of a quarter of the wave's period, and a sample of three periods.
pub fn warm_up_load(wave: Wave, period: Int, trees: Int, is_list: Bool) -> List<Verdict> {
  settings = Settings { trees, shingle_size: period / 4, sample_size: 3 * period }
  count = settings.sample_size + settings.history_size + settings.shingle_size - 1
  records: List<List<F64>> = List.filled_by(count, t => match wave {
    :pulse => [if t % period == 0 { 1.0 } else { 0.0 }]
    :sine => [(tau * F64(t) / F64(period)).sin()]
  })

  var detector = Detector(level, settings), rng = random.new(1)
  if is_list { return detector.observe_list(records, () => rng.float()) }
  records.map(record => detector.observe(record, () => rng.float()))
}

pub type Stream = blips | noise

// Draws some settings, and a cycle that's flat apart from a few blips and fits in the sample.
// Observes enough to fill the sample, and then `more` records. Noise gets the same settings.
pub fn steady_load(stream: Stream, seed: Int, more: Int) -> List<Verdict> {
  var rng = random.new(seed)
  dimensions = List.filled_by(1 + rng.below(3), d => Dimension { name: "{d}" })
  shingle_size = 60 + rng.below(140)
  period = shingle_size + rng.below(3 * shingle_size)
  sample_size = period + [0, period, rng.below(2 * period)][rng.below(3)]

  var cycle = List.filled(period, List.filled(dimensions.size, 0.0))
  for _ in 0..1 + rng.below(3) {
    cycle[rng.below(period)][rng.below(dimensions.size)] = rng.normal()
  }

  var detector = Detector(dimensions, Settings { trees: 4, shingle_size, sample_size })
  List.filled_by(shingle_size - 1 + sample_size + more, t => {
    record = match stream {
      :blips => cycle[t % period]
      :noise => dimensions.map(_ => rng.normal())
    }

    detector.observe(record, () => rng.float())
  })
}

// The digest is from a version that measured every box, even for a shingle that the sample held.
test "a pulse keeps its scores and their splits, to the last digit" {
  set_time_limit(120s)
  var digest: u64 = 0
  for verdict in warm_up_load(:pulse, 360, 50, true) {
    for x in [verdict.score, verdict.breakdown[0].amount] + verdict.by_age {
      digest = (digest *% 1_000_003) ^ x.bits()
    }
  }

  expect digest == 10_699_310_486_088_283_851
}
