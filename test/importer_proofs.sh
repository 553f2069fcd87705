#!/bin/sh
# Proves every claim as an importer would, without proofs/found/, which `stet add` doesn't copy. So
# it can fail even if `stet prove` passes here.
set -eu

. test/new_importer.sh
stet prove deps --fresh
