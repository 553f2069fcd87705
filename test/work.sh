#!/bin/sh
# Checks that streams which repeat themselves aren't slow. It counts work and not time, so that a
# busy machine gets the same answer.
set -eu

# Prints the units of work that a call in tests/work_loads.tests takes.
work() {
  stet eval tests/work_loads.tests --cost "$1.size" |
    awk '/units of work/ { print $2; is_found = 1 } END { exit !is_found }'
}

# Each tree does the same work, so two are enough.
for period in 360 1440; do
  for is_list in false true; do
    pulse=$(work "warm_up_load(:pulse, $period, 2, $is_list)")
    sine=$(work "warm_up_load(:sine, $period, 2, $is_list)")
    echo "period $period, list $is_list: the pulse takes $pulse, and the sine $sine"
    [ "$pulse" -le $((3 * sine)) ]
  done
done

# Prints the work of 500 records once the sample is full, for a stream and a seed.
steady_work() {
  filling=$(work "steady_load(:$1, $2, 0)") && all=$(work "steady_load(:$1, $2, 500)") &&
    echo $((all - filling))
}

# However deep its blips make the trees, a cycle that the sample holds costs no more than noise.
for seed in 1 2 3 4 5 6 7 8 9 10; do
  blips=$(steady_work blips $seed)
  noise=$(steady_work noise $seed)
  echo "seed $seed: the blips take $blips, and noise $noise"
  [ "$blips" -le "$noise" ]
done
