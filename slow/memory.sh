#!/bin/sh
# Checks how much memory long delays take. That depends on the machine, so the gate leaves it out.
# Run it by hand after `stet build`. It needs GNU time.
set -eu

program=${PROGRAM:-tmp/main}
code=0

expect_megabytes_at_most() {
  limit=$1
  shift
  kilobytes=$(env time -f %M "$program" random "$@" 2>&1 > /dev/null)
  echo "random $*: $((kilobytes / 1024)) MB, where $limit are allowed"
  [ "$kilobytes" -le $((limit * 1024)) ] || code=1
}

expect_megabytes_at_most 2300 --devices 10 --reports 1000 --delay 3600
expect_megabytes_at_most 340 --devices 20 --delay 600

# Whatever else adds to the messages that are on their way.
expect_megabytes_at_most 340 --devices 20 --delay 600 --locks
expect_megabytes_at_most 340 --devices 30 --delay 200
expect_megabytes_at_most 1300 --devices 20 --delay 600 --repeat 100 --loss 0

exit $code
