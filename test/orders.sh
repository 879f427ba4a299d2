#!/bin/sh
# The order of a trace's lines mustn't make the built program, $PROGRAM, much slower.
set -eu
. "$(dirname "$0")/timing.sh"

# Fails unless the file `trace` gives the expected report, in not much more than the usual time.
check() {
  took=$(user_seconds report "$PROGRAM" replay switch trace)
  echo "$1: $took s, against $usual s"
  cmp report expected
  awk -v took="$took" -v usual="$usual" 'BEGIN { exit !(took <= 4 * usual + 1) }'
}

printf 'ports 1-40 10G\nports 41-48 25G lossless delay=2us\n' > switch

# Each round begins in order, but its answers come long after the rounds that follow it.
"$PROGRAM" incast switch --packets 4000000 --answer 1K --period 10us --spread 1s > trace
usual=$(cat trace | user_seconds report "$PROGRAM" replay switch -)
grep -qxF 'packets  4,000,000' report
mv report expected
check 'late answers'

# The rest are the same packets, whose times all differ, with a formula for the one on each line.
write() {
  awk "BEGIN {
    n = 3000000
    for (line = 0; line < n; line++) {
      id = $1
      print 100 * id, 1 + id % 47, 1 + id % 43, 500
    }
  }" > trace
}

write line
usual=$(cat trace | user_seconds report "$PROGRAM" replay switch -)
grep -qxF 'packets  3,000,000' report
mv report expected
check 'in order'

write 'n - 1 - line'
check backward

# The trace is cut into parts, which take turns to give a line.
for parts in 2 50 1000 100000; do
  write "line % $parts * (n / $parts) + int(line / $parts)"
  check "$parts parts in turn"
done

# Every thousandth line is in its place, and the rest are backward.
write 'line % 1000 == 0 ? line : n - line'
check 'mostly backward'

write 'line * 1000003 % n'
check scattered
