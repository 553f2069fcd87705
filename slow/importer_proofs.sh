#!/bin/sh
# Proves every claim as an importer would, without proofs/found/, which `stet add` doesn't copy. So
# it can fail even if `stet prove` passes here. It takes about two minutes. Run it from the package's
# folder after changing any code or claim.
set -eu

package=$PWD
work=$(mktemp -d)
trap 'rm -rf "$work"' EXIT

stet new "$work/user" tool empty
cd "$work/user"
stet add "$package" local/oddness
stet prove deps --fresh
