// Decides which flags are alarms. An odd record stays in several shingles, and each of them may be
// flagged, so only a flag that's news raises one.

part of oddness

// `age` is how many records have been observed since the alarm's own.
data Alarm { score: F64, age: Size }

// A flag that overlaps the latest alarm is only news if it scores more than this many times as
// much.
const escalation = 2.0

fn Detector.raises_alarm(self, score: F64, is_flagged: Bool) -> Bool {
  is_repeat = @alarm is some(alarm) and score <= escalation * alarm.score
  is_flagged and not is_repeat
}

// Returns the alarm that the next flag is compared with, once this verdict has been observed. It's
// forgotten when the next shingle would share no record with its own.
fn Detector.alarm_after(self, verdict: Verdict) -> Alarm? {
  newest = if verdict.is_alarm {
    Alarm { score: verdict.score, age: 0 }
  } else {
    earlier = try @alarm
    Alarm { ..earlier, age: earlier.age + 1 }
  }

  if newest.age < @window.shingle_size - 1 { newest } else { none }
}
