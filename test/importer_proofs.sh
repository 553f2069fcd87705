#!/bin/sh
# Proves every claim as an importer would, without proofs/found/, which `stet add` doesn't copy. So
# it can fail even if `stet prove` passes here.
set -eu

package=$PWD
work=$(mktemp -d)
trap 'rm -rf "$work"' EXIT

stet new "$work/user" tool empty
cd "$work/user"
stet add "$package" local/oddness
stet prove deps --fresh
