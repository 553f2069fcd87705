#!/bin/sh
# Releases the README's example as a program of its own, and runs it. A release repeats some of this
# package's proofs without proofs/found/, so it can fail even though `stet prove` passes here.
set -eu

package=$PWD
work=$(mktemp -d)
trap 'rm -rf "$work"' EXIT

stet new "$work/user" tool empty
cd "$work/user"
stet add "$package" local/oddness
rm -f src/main.tests
awk '/^```/ { is_code = ($0 == "```stet"); next } is_code' "$package/README.md" > src/main.stet
stet release

printed=$(out/main)
echo "$printed"
[ "$printed" = "odd: cpu and requests" ]
