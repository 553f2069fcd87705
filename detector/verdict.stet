// What a detector says about a record.

part of oddness

// The part of a score that's due to cuts in one dimension, across the whole shingle.
pub data Contribution { name: Text, amount: F64 }

pub data Verdict {
  // The share of the sample that the shingle is cut off from, on average, from 0 to 1.
  score: F64,

  // The score's parts, in the order of the dimensions.
  breakdown: List<Contribution>,

  // 1 if the score is above all those in the history, 2 if it's above all but one, and so on.
  // It's none during warm-up, and for a record that has no shingle.
  rank: Int?,
  is_flagged: Bool,

  // The score split among the shingle's records: first this one's amount, then that of the one
  // before, and so on.
  by_age: List<F64> = [],

  // Whether it's a flag that's news. One isn't if its shingle shares a record with that of the
  // latest alarm, and its score is at most twice as high.
  is_alarm: Bool = false,
}

// Returns the names of the dimensions that are responsible for the score, largest part first. Those
// are the ones with at least a third as much as the largest. A score of 0 has none.
pub fn Verdict.culprits(self) -> List<Text> {
  // Every dimension that's responsible is named, and no other is.
  claim every part in @breakdown { not @blames(part) or result.has(part.name) }
  claim every name in result {
    any part in @breakdown { part.name == name and @blames(part) }
  }

  // The first to be named has the largest part.
  claim if result.first() is some(name) {
    any part in @breakdown {
      part.name == name and every other in @breakdown { not other.amount > part.amount }
    }
  }

  parts = @breakdown.filter(part => part.amount > 0.0).sorted_by(part => -part.amount)
  largest = parts.first() else return []
  proof the_largest_part_decides(self, parts)
  parts.filter(part => 3.0 * part.amount >= largest.amount).map(part => part.name)
}
