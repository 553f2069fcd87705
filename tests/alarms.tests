// Checks which flags are alarms. model.tests also checks that on drawn streams.

import ./helpers { alarms, cycling, flagged, observe_all, of_size, zeros }

test "a second fault raises its own alarm once the shingle has passed the first alarm's" {
  var detector = of_size(3)
  verdicts = observe_all(edit detector, zeros(1000) + [1.0, 0.0, 1000.0] + zeros(10))
  expect flagged(verdicts) == [1001, 1002, 1003, 1004, 1005]
  expect alarms(verdicts) == [1001, 1004]
}

test "an alarm from before a gap holds back none after it" {
  var detector = of_size(3)
  before = observe_all(edit detector, zeros(1000) + [1.0])
  detector.mark_gap()
  verdicts = before + observe_all(edit detector, [1000.0] + zeros(4))
  expect flagged(verdicts) == [1001, 1004] and alarms(verdicts) == [1001, 1004]
}

test "a flag that scores more than twice the latest alarm is another" {
  var detector = of_size(2)
  verdicts = observe_all(edit detector, cycling(4) + [3.0, 1000.0, 0.0])
  expect flagged(verdicts) == [1001, 1002, 1003] and alarms(verdicts) == [1001, 1002]
  expect verdicts[1000].score.to_fixed(1) == "0.3"
  expect verdicts[1001..].map(verdict => verdict.score.to_fixed(3)) == ["0.997", "0.996"]
}

test "a flag that scores just under twice the latest alarm isn't another" {
  var detector = of_size(2)
  verdicts = observe_all(edit detector, cycling(2) + [1.0, 1000.0])
  expect verdicts[1000].score == 0.5 and verdicts[1001].score.to_fixed(3) == "0.999"
  expect flagged(verdicts) == [1001, 1002] and alarms(verdicts) == [1001]
}

test "nor is one that scores exactly twice as much" {
  var detector = of_size(2)
  verdicts = observe_all(edit detector, cycling(2) + [1.0, 1e300])
  expect verdicts[1000].score == 0.5 and verdicts[1001].score == 1.0
  expect flagged(verdicts) == [1001, 1002] and alarms(verdicts) == [1001]
}

test "a tiny blip delays the alarm for a huge spike that follows it" {
  var detector = of_size(12)
  verdicts = observe_all(edit detector, zeros(1000) + [0.001, 1e6] + zeros(20))
  expect flagged(verdicts) == List.filled_by(13, age => 1001 + age)
  expect alarms(verdicts) == [1001, 1013]
}
