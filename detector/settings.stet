// What a user chooses when making a detector.

part of oddness

pub type Positive = arithmetic.Positive
pub type Scale = F64 where it.is_finite() and it > 0.0
pub type Threshold = F64 where 0.0 < it <= 1.0

// One field of a record. Cuts favor the dimensions whose values spread furthest, so each value is
// first divided by its scale. Give the size of an ordinary swing, such as a standard deviation.
pub data Dimension { name: Text, scale: Scale = 1.0 }

pub data Settings {
  trees: Positive = 50,         // More trees give steadier scores, and take longer.
  sample_size: Positive = 256,  // How many of the latest shingles the trees hold.

  // A record is flagged if its score ranks in the top `flag_top` against the last `history_size`
  // scores. So in a steady stream, these defaults flag about one record in 100. A score below
  // 1 / `sample_size` is never flagged. One of at least 0.25 has `shingle_size` times as many
  // places, so that an earlier spike doesn't hide it.
  history_size: Positive = 500,
  flag_top: Positive = 5,

  // A score at or above this is flagged whatever its rank. Give none to turn that off.
  always_flag: Threshold? = 0.9,

  // A record's shingle is this many of the latest records, ending with itself. That's what is
  // scored and learned, so a size above 1 notices ordinary values that come in an odd order.
  shingle_size: Positive = 1,
} where flag_top <= history_size
