// This file is only here for its proofs. The package's users can't import it.

import random
import ./oddness { Detector, Dimension, Settings }

// Whatever a new detector is given, it flags none of its first `sample_size` + `history_size`
// records. This returns the position of the first record that's flagged.
pub fn first_flag(
  dimensions: [Dimension],
  settings: Settings,
  records: [List<F64>],
  edit rng: random.Rng,
) -> Int? {
  require not dimensions.is_empty()

  claim if succeeds and result is some(at) { at >= settings.sample_size + settings.history_size }

  var detector = Detector(dimensions, settings)
  for at, record in records {
    invariant detector.warm_up_left() == max(settings.sample_size + settings.history_size - at, 0)

    if detector.observe(record, () => rng.float()).is_flagged { return at }
  }

  none
}
