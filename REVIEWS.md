# Reviews

## 2027-01-08, at 88a896d
**No bug found.**

### What was tried
Everything was run from a separate program that imports the package.
- 1,000 streams with small drawn settings, which mixed lists, single records, assessments, gaps, bad
  records and bad random numbers. They had noise, ties, flat runs, ramps, cycles and extreme floats.
  All 85,886 verdicts and 4,284 refusals followed the rules, as did the count of random numbers
  taken. Scores and their parts were within 5e-16 of a separate forest in exact fractions, which
  left out the extreme floats. Rounding only changed a flag where a score tied, or all but tied,
  with an earlier one or with `always_flag`.
- One long list, lists of one and single records, with up to a million records, 30 dimensions, a
  sample of 100,000 or shingles of 96. Score totals and alarm counts were the same. Lists of one
  took no longer, and one long list up to 35% longer, or 25% with 50 trees (one run each).
- Healthy cycles with periods from 2 to 288, constant random numbers, the largest `sample_size` and
  `history_size`, and a replay that's one record short of warm-up.
- Releasing programs that call `observe_list` with four kinds of random source, that keep the
  detector in a field or a Map, and that skip a bad record as README.md says.

### For the owner to decide
The first four follow the rules, and README.md warns of them, but they could cost a user an alert.
Each has one dimension, and the default settings unless it says otherwise.
1. **A huge spike can hide the next one altogether.** With a `shingle_size` of 5, observe 1,000
   zeros, 1,000,000, 99 zeros, 3,000,000 and 29 zeros. The second spike scores at most 0.84, ranks
   6th and is never flagged, though 1,000 in its place is an alarm. A size of 12 misses it too, and
   4 catches it. Should one fault be able to fill all the `flag_top` places?
2. **So can a twin, with a long history.** With a `history_size` of 5,000, observe 6,000 records, of
   which every 300th is 1 and the rest are 0. Then observe 99 zeros and 1,000,000, twice. The second
   million scores 0.498, ranks 19th and isn't flagged.
3. **A fault between two gaps is never scored.** With a `shingle_size` of 12, observe 1,000 zeros,
   mark a gap, observe 1,000,000 eleven times, mark a gap and observe zeros. Everything scores 0,
   and `is_warming_up()` is false. The only sign is that those eleven have no rank.
4. **A tiny blip delays the alarm for a huge spike.** With a `shingle_size` of 12, on a warmed-up
   stream of zeros, observe 0.001, 1,000,000 and more zeros. The blip is an alarm, and the spike's
   comes 11 records late. No score can be more than twice one of 0.5 or above.

These two give no wrong verdict.

5. **An importer can't repeat all the proofs.** `stet add` suggests `stet prove deps`, which fails
   at proved.stet:85 and 86. `stet add` doesn't copy proofs/, and in this folder they pass. It also
   failed before lists were added, on another claim. An ordinary release works. But under
   `must not panic` an importer can't call `observe` or `observe_list`, and under
   `must only panic explicitly` one couldn't prove that a record's position is an index of the
   verdicts.
6. **README.md's memory for a list leaves out its verdicts.** With 30 dimensions, whose names have
   about 35 bytes, a list took about 2,600 bytes a record. README.md's figures give about 730.

### What's called proved
README.md said more about a list's random numbers than the claims do. In a copy, `stet prove` still
passed when `observe_list` threw away a number on each call, which makes the verdicts depend on how
a stream is split. It also passed when a list used 0.5 in place of a number that's out of range.
Tests caught both slips, and README.md now says that this part is only tested. Panics that were put
in `culprits` and in a `ListProblem`'s text were caught by the proofs.

## 2027-01-09, at ecb9f87
**One bug, which costs time. No wrong verdict was found.**

### The bug
**Warming up on a flat stream with one pulse a day takes minutes.**
- Input: one dimension, with a reading each minute that's 1 when a nightly job runs and otherwise 0.
  Set `shingle_size` to 360 and `sample_size` to 4,320, which are a quarter of a period and three
  periods, as README.md suggests for a smooth cycle. Give `observe_list` the 5,179 records of
  warm-up, where record t, counting from 0, is 1 if t is a multiple of 1,440. The random numbers
  are from `random.new(1)`.
- Right answer: the same verdicts, in seconds. With those settings, a sine of the same period takes
  6 s, and all zeros 0.2 s. A scratch copy with a few lines changed gave the same scores, ranks,
  flags, alarms and amounts by age, to the last digit, in 12 s. README.md's warning about time is
  for random numbers that aren't uniform and values that keep halving or doubling. This has neither.
- What it did: a release took 209 s, during which a restarted program watches nothing. One record at
  a time, a plain build took 179 s.

Other streams of rare blips with long shingles are slow too, even with the default sample. Take 30
dimensions and a `shingle_size` of 96, where dimension d of record t is 1 if 30t + d is a multiple
of 331, and otherwise 0. Its 851 records of warm-up took 82 s, and normal noise took 10 s. I didn't
show that this one could be faster. Each time is from one run.

### What was tried
Everything was run from separate programs that import the package.
- 200 small forests, after their samples had turned over several times, against trees that were
  built from scratch by the paper's definition, in exact integers. They had the extreme floats that
  the last review's model left out. Scores and both splits agreed to within sampling error, except
  where all the values were only a few floats apart. There they differed by up to about 0.025.
- 270 flat streams with blips or bursts, in one or three dimensions, with shingles of up to 48. A
  shingle of zeros was only flagged in streams with bursts of up to 300 records, which can fill the
  sample.
- 20 kinds of healthy stream, such as heavy tails, counters, clocks, decays and heartbeats. With
  shingles of 1 and 12, none had more than 1.8 records in 100 flagged.
- Spikes in one of 2 to 30 noisy dimensions, with and without an earlier spike in another. Every one
  that was flagged had the right first culprit and the right age.
- About 3,000 records with gaps and extreme floats, whose verdicts were the same to the last digit
  from `stet build`, `stet run` and JavaScript. Trees 200,000 levels deep were edited, copied and
  dropped in tasks, JavaScript and Wasm. Five million lists, with refusals and gaps among them, took
  no more memory than 20,000.
- README.md's table of shingle sizes, with other seeds. Each count was within 4 of its own.

### For the owner to decide
These follow the rules. Each has the default settings unless it says otherwise.
1. **A spike in one dimension blinds all the others.** This widens the last review's first point.
   With a `shingle_size` of 5 or 12, observe 1,500 records of (0, normal noise), with 20 as the
   second value of record 1,200. That's an alarm with rank 1. Now make the first value of record 800
   be 100. The 20 scores about the same, but is never flagged, though the earlier spike has left the
   sample. A spike during warm-up can do this too, and then neither is flagged.
2. **A slow drift goes unnoticed, and README.md doesn't say so.** Observe 6,000 records of normal
   noise, and from record 1,000 add 0.01 more to each, ending 50 standard deviations out. In five
   trials, those 5,000 records had 52 to 56 flags, against 47 to 50 with no drift.
3. **So does a sensor that sticks at its usual value.** With a `shingle_size` of 12, observe 1,000
   records of normal noise and then 1,000 zeros. No zero was flagged in five trials.
4. **A healthy on/off signal raises alarms in bursts.** Of 200,000 tosses of a fair coin, 1.7 in 100
   were alarms, with up to 40 in 500 records, though none scored above 0.007. With a `history_size`
   of 5,000 there were still up to 30 in 500. Should the lowest score that's flagged be higher?
