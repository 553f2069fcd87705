// Decides which scores are flagged.

part of oddness

// The lowest score that gets `shingle_size` times as many places.
const spike_score = 0.25

fn Detector.flags(self, score: F64, rank: Int?) -> Bool {
  place = rank else return false

  // Such a score displaces less than one record, but can still beat a history of zeros.
  if score < 1.0 / F64(@forest.capacity) { return false }

  // One spike is in `shingle_size` shingles, and their scores mustn't take up all the places.
  // Neither setting has a limit that keeps their product within an Int, so it's an i128.
  place <= @flag_top
    or (score >= spike_score and place <= i128(@flag_top) * @window.shingle_size)
    or (@always_flag is some(threshold) and score >= threshold)
}
