#!/bin/sh
# Checks that streams which repeat themselves aren't slow. It counts work and not time, so that a
# busy machine gets the same answer.
set -eu

# Prints the units of work that a call in tests/repeats.tests takes.
work() {
  stet eval tests/repeats.tests --cost "$1.size" |
    awk '/units of work/ { print $2; is_found = 1 } END { exit !is_found }'
}

# Each tree does the same work, so two are enough.
for period in 360 1440; do
  for is_list in false true; do
    pulse=$(work "warm_up(:pulse, $period, 2, $is_list)")
    sine=$(work "warm_up(:sine, $period, 2, $is_list)")
    echo "period $period, list $is_list: the pulse takes $pulse, and the sine $sine"
    [ "$pulse" -le $((3 * sine)) ]
  done
done
