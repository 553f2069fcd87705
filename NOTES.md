# Notes

## Rules that must always hold
1. Scoring a record never changes the forest, and a shingle is always scored before it's learned, so
   it can't make itself look normal.
2. Every node's count and bounding box match the points beneath it exactly, including duplicates.
3. Every tree holds the same latest shingles, flagged or not, and no others. A record's shingle is
   the latest `shingle_size` observed records, ending with itself, so none holds a record that was
   refused or only assessed. None spans a gap: the first `shingle_size` - 1 records have no shingle,
   and nor do as many after a gap. Such a record scores 0 and takes no random numbers. Neither it
   nor a gap changes the sample, the history or the progress of warm-up.
4. A score is from 0 to 1. Its breakdown by dimension adds up to it exactly, and so does its split
   by age, and neither has a negative part. How it's split never changes it, even in the last digit,
   since that would break ties.
5. A verdict has a rank exactly when warm-up is over and its record has a shingle. It's flagged
   exactly when it has a rank, its score is at least 1 / `sample_size`, and one of these holds:
   its rank is `flag_top` or better; its score is at least 0.25 and its rank is `flag_top` ×
   `shingle_size` or better; or its score reaches `always_flag`. So nothing is flagged during
   warm-up, a flag depends only on the shingle's score and on earlier scores, and against the same
   history, if a score is flagged then so is every higher one.
6. A flagged verdict is an alarm, unless its shingle shares a record with that of the latest alarm
   observed and its score is at most twice that alarm's. No other verdict is one. So every flagged
   record is an alarm, or shares a record of its shingle with an alarm that scored at least half as
   much. Alarms never affect scores, ranks or flags.
7. A shingle gets exactly the score and rank that a detector of size 1 would give it, if given each
   shingle as one long record, oldest first, with the same other settings and random numbers. Its
   flag differs only where rule 5 adds one for a score of at least 0.25.
8. However a stream of good records is split into lists, its verdicts are exactly those of
   observing it one record at a time with the same random numbers, and so are all later verdicts.
   A list takes its random numbers in the records' order, and an empty one does nothing.
9. A call that's refused changes nothing, so none of a refused list's records is observed. A list is
   refused at the first record that can't be observed, whether for its size, a value or one of its
   random numbers. The failure has that record's position, counting from 0, and the problem that
   observing it alone would give.
10. No records or random numbers can stop the program, however large the sample is, so long as it
    fits in memory.

## Other rules
- Scores from before the sample is full aren't kept for ranking, since they run high. Every
  later score is, flagged or not.
- The parts of a score are rounded so that they add up exactly. So parts that should be equal can
  differ in their last digits, and those culprits can come in any order.
- A shingle that's scored against an empty sample scores 0.
- A record with several values that aren't finite is refused in the name of the first.
- Dimensions can share a name, and then the culprits can list it twice.
- Shingles are duplicates if they're equal after scaling, and 0 equals -0.
- Random numbers that are in range but not uniform, such as a constant, aren't refused. They give
  poor scores.
