// The latest scores, which a new one is ranked against.

import ./arithmetic { Positive }

pub type History { pub readonly capacity: Positive, pub readonly scores: Deque<F64> }
  claim @scores.size <= @capacity

pub fn History.new(capacity: Positive) -> History { History { capacity, scores: Deque() } }

pub fn History.is_full(self) -> Bool { @scores.size == @capacity }

// Adds a score, and forgets the oldest one if the history was full.
pub fn History.add(edit self, score: F64) {
  if @is_full() { @scores.pop_front() }
  @scores.push_back(score)
}

// Returns 1 for a score that's above all the others, or none until the history is full. A new score
// ranks behind those that it ties with, or else a stream that never changes would always be first.
pub fn History.rank(self, score: F64) -> Int? {
  if not @is_full() { return none }
  1 + @scores.count(earlier => earlier >= score)
}
