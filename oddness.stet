// Scores how unusual each record in a stream is, with a random cut forest over the latest records,
// and names the dimensions that are responsible.

pub module

import ./forest/bounds { Coordinate, Draw, Point }
import ./forest/forest { Forest }
import ./history { History }

pub type Positive = forest.Positive
pub type Scale = F64 where it.is_finite() and it > 0.0

// One field of a record. Cuts favor the dimensions whose values spread furthest, so each value is
// first divided by its scale. Give the size of an ordinary swing, such as a standard deviation.
pub data Dimension { name: Text, scale: Scale = 1.0 }

pub data Settings {
  trees: Positive = 50,         // More trees give steadier scores, and take longer.
  sample_size: Positive = 256,  // How many of the latest records the trees hold.

  // A record is flagged if its score ranks in the top `flag_top` against the last `history_size`
  // scores. So in a steady stream, these defaults flag about one record in 100.
  history_size: Positive = 500,
  flag_top: Positive = 5,
} where flag_top <= history_size

// The part of a score that's due to cuts in one dimension.
pub data Contribution { name: Text, amount: F64 }

pub data Verdict {
  // The share of the sample that the record is cut off from, on average, from 0 to 1.
  score: F64,

  // The score's parts, in the order of the dimensions.
  breakdown: List<Contribution>,

  // 1 if the score is above all those in the history, 2 if it's above all but one, and so on.
  // It's none during warm-up.
  rank: Int?,
  is_flagged: Bool,
}

// Returns the names of the dimensions that are responsible for the score, largest part first. Those
// are the ones with at least a third as much as the largest. A score of 0 has none.
pub fn Verdict.culprits(self) -> List<Text> {
  parts = @breakdown.filter(part => part.amount > 0.0).sorted_by(part => -part.amount)
  largest = parts.first() else return []
  parts.filter(part => 3.0 * part.amount >= largest.amount).map(part => part.name)
}

// Why a call was refused. It has changed nothing.
pub type Problem =
  | wrong_size(Int, Int)  // How many values the record has, and how many it should have.
  | not_finite(Text)  // This dimension's value is NaN or infinite, or is too large for its scale.
  | bad_random(F64)  // This random number isn't at least 0 and less than 1.

Problem is Shown {
  fn text(self) -> Text {
    match self {
      :wrong_size(given, wanted) =>
        "the record has {given.with_noun("value", "values")}, but needs {wanted}"
      :not_finite(name) => "{name}, divided by its scale, isn't a finite number"
      :bad_random(number) =>
        "a random number has to be at least 0 and less than 1, but was {number}"
    }
  }
}

pub type Detector {
  dimensions: List<Dimension>,
  forest: Forest,
  history: History,
  flag_top: Positive,
}

pub fn Detector.new(dimensions: [Dimension], settings: Settings = Settings {}) -> Detector {
  require not dimensions.is_empty()

  Detector {
    dimensions,
    forest: Forest(dimensions.size, settings.trees, settings.sample_size),
    history: History(settings.history_size),
    flag_top: settings.flag_top,
  }
}

// Warm-up lasts for the first `sample_size` + `history_size` records, and none of them is flagged.
pub fn Detector.is_warming_up(self) -> Bool { not @history.is_full() }

// Scores a record, and then learns it. The record has a value for each dimension, in their order.
// `random` is called once for each tree, and returns a uniform number from 0 up to but not
// including 1.
pub fn Detector.observe(edit self, record: [F64], random: fn() -> F64) -> Verdict fails Problem {
  // All that can be refused comes before the first edit.
  point = @to_point(record)
  draws = List.filled_by(@forest.tree_count, _ => to_draw(random()))

  verdict = @judge(point)

  // Scores against a part-filled sample run high, and would hide the first odd records.
  if @forest.is_full() { @history.add(verdict.score) }
  @forest.learn(point, draws)
  verdict
}

// Returns what `observe` would, without learning the record. It needs no random numbers, since the
// score is an average over every way that the record could be inserted.
pub fn Detector.assess(self, record: [F64]) -> Verdict fails Problem { @judge(@to_point(record)) }

fn Detector.judge(self, point: [Coordinate]) -> Verdict {
  amounts = @forest.displacement(point)
  breakdown = List.filled_by(amounts.size, d => {
    Contribution { name: @dimensions[d].name, amount: amounts[d] }
  })

  score = breakdown.sum(part => part.amount)
  rank = @history.rank(score)
  Verdict { score, breakdown, rank, is_flagged: rank is some(place) and place <= @flag_top }
}

fn Detector.to_point(self, record: [F64]) -> Point {
  if record.size != @dimensions.size { fail Problem.wrong_size(record.size, @dimensions.size) }
  List.filled_by(record.size, d => {
    Coordinate.of(record[d] / @dimensions[d].scale)
      else fail Problem.not_finite(@dimensions[d].name)
  })
}

fn to_draw(number: F64) -> Draw { Draw.of(number) else fail Problem.bad_random(number) }
