# Reviews

## 2027-01-08, at 88a896d
**No bug found.**

### What was tried
Everything was run from a separate program that imports the package.
- 1,000 streams with small drawn settings, which mixed lists, single records, assessments, gaps, bad
  records and bad random numbers. They had noise, ties, flat runs, ramps, cycles and extreme floats.
  All 85,886 verdicts and 4,284 refusals followed the rules, as did the count of random numbers
  taken. Scores and their parts were within 5e-16 of a separate forest in exact fractions, which
  left out the extreme floats. Rounding only changed a flag where a score tied, or all but tied,
  with an earlier one or with `always_flag`.
- One long list, lists of one and single records, with up to a million records, 30 dimensions, a
  sample of 100,000 or shingles of 96. Score totals and alarm counts were the same. Lists of one
  took no longer, and one long list up to 35% longer, or 25% with 50 trees (one run each).
- Healthy cycles with periods from 2 to 288, constant random numbers, the largest `sample_size` and
  `history_size`, and a replay that's one record short of warm-up.
- Releasing programs that call `observe_list` with four kinds of random source, that keep the
  detector in a field or a Map, and that skip a bad record as README.md says.

### For the owner to decide
The first four follow the rules, and README.md warns of them, but they could cost a user an alert.
Each has one dimension, and the default settings unless it says otherwise.
1. **A huge spike can hide the next one altogether.** With a `shingle_size` of 5, observe 1,000
   zeros, 1,000,000, 99 zeros, 3,000,000 and 29 zeros. The second spike scores at most 0.84, ranks
   6th and is never flagged, though 1,000 in its place is an alarm. A size of 12 misses it too, and
   4 catches it. Should one fault be able to fill all the `flag_top` places?
2. **So can a twin, with a long history.** With a `history_size` of 5,000, observe 6,000 records, of
   which every 300th is 1 and the rest are 0. Then observe 99 zeros and 1,000,000, twice. The second
   million scores 0.498, ranks 19th and isn't flagged.
3. **A fault between two gaps is never scored.** With a `shingle_size` of 12, observe 1,000 zeros,
   mark a gap, observe 1,000,000 eleven times, mark a gap and observe zeros. Everything scores 0,
   and `is_warming_up()` is false. The only sign is that those eleven have no rank.
4. **A tiny blip delays the alarm for a huge spike.** With a `shingle_size` of 12, on a warmed-up
   stream of zeros, observe 0.001, 1,000,000 and more zeros. The blip is an alarm, and the spike's
   comes 11 records late. No score can be more than twice one of 0.5 or above.

These two give no wrong verdict.

5. **An importer can't repeat all the proofs.** `stet add` suggests `stet prove deps`, which fails
   at proved.stet:85 and 86. `stet add` doesn't copy proofs/, and in this folder they pass. It also
   failed before lists were added, on another claim. An ordinary release works. But under
   `must not panic` an importer can't call `observe` or `observe_list`, and under
   `must only panic explicitly` one couldn't prove that a record's position is an index of the
   verdicts.
6. **README.md's memory for a list leaves out its verdicts.** With 30 dimensions, whose names have
   about 35 bytes, a list took about 2,600 bytes a record. README.md's figures give about 730.

### What's called proved
README.md said more about a list's random numbers than the claims do. In a copy, `stet prove` still
passed when `observe_list` threw away a number on each call, which makes the verdicts depend on how
a stream is split. It also passed when a list used 0.5 in place of a number that's out of range.
Tests caught both slips, and README.md now says that this part is only tested. Panics that were put
in `culprits` and in a `ListProblem`'s text were caught by the proofs.
