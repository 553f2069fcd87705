#!/bin/sh
# Releases each example in the README as a program of its own, and runs it. A release repeats some
# of this package's proofs without proofs/found/, so it can fail even if `stet prove` passes here.
set -eu

. test/new_importer.sh
rm -f src/main.tests

# Takes an example's number and a line to put above it, and makes that the program.
use_example() {
  echo "$2" > src/main.stet
  awk -v wanted="$1" '
    /^```/ { is_code = ($0 == "```stet" && ++seen == wanted); next }
    is_code
  ' "$package/README.md" >> src/main.stet
}

# Takes an example's number, and what it should print. It's released as shown, and then with the
# line that README.md suggests for a program that mustn't crash.
check_example() {
  for line in "" "must only panic explicitly"; do
    use_example "$1" "$line"
    stet release

    printed=$(out/main)
    echo "$printed"
    [ "$printed" = "$2" ]
  done
}

check_example 1 "odd: cpu and requests"
check_example 2 "alarm at reading 4"
check_example 3 "alarm at position 2"
