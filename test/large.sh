#!/bin/sh
# Runs the built program, $PROGRAM, on many shifts, on a large building and on a large crew.
set -eu

expect_agreement() {
  "$PROGRAM" random "$@" > out
  grep -q '^ok: .* ended in agreement' out
}

expect_agreement --runs 500
expect_agreement --devices 10 --circuits 100 --reports 1000
expect_agreement --devices 40 --reports 100

expect_agreement --locks --runs 500
expect_agreement --locks --devices 10 --circuits 100 --reports 1000
expect_agreement --locks --devices 40 --reports 100
