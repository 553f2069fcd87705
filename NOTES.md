# Notes

## Open questions
None.

## Rules that must always hold
1. Scoring a record never changes the forest.
2. Every node's count and bounding box match the points beneath it exactly, including duplicates.
3. Every tree holds the same latest records, flagged or not, and no others.
4. Nothing is flagged during warm-up, and after that a flag depends only on the record's score and
   on earlier scores.
5. A record is always scored before it's learned, so it can't make itself look normal.
6. A score is from 0 to 1. Its breakdown by dimension adds up to it, and has no negative part. How
   it's split never changes it, even in the last digit, since that would break ties.
7. A call that's refused changes nothing.
8. A verdict has a rank exactly when warm-up is over. From then on, a record is flagged exactly when
   its score is at least 1 / `sample_size`, and either its rank is `flag_top` or better or its score
   reaches `always_flag`. A score below 1 / `sample_size` is never flagged, whatever the settings.
9. Against the same history, if a score is flagged then so is every higher one.
10. No records or random numbers can stop the program, however large the sample is, so long as it
    fits in memory.

## Other rules
- Scores from before the sample is full aren't kept for ranking, since they run high. Every
  later score is, flagged or not.
- A score ranks behind the earlier ones that it ties with.
- The parts of a score are rounded so that they add up exactly. So parts that should be equal can
  differ in their last digits, and those culprits can come in any order.
- A record that's scored against an empty sample scores 0.
- A record with several values that aren't finite is refused in the name of the first.
- Dimensions can share a name, and then the culprits can list it twice.
- Records are duplicates if they're equal after scaling, and 0 equals -0.
- Random numbers that are in range but not uniform, such as a constant, aren't refused. They give
  poor scores, and can make a tree as deep as the sample is large, which only slows it down.
