#!/bin/sh
# Runs five million packets through the built program, $PROGRAM, on ports that state their reserves.
set -eu

# With cells of 256 bytes, 32K is more than the delay calls for. With 1K, it's less, but it's
# enough for these large frames.
printf 'ports %s lossless delay=2us reserve=32K\n' '1-40 10G' '41-48 25G' > switch
"$PROGRAM" incast switch --packets 5000000 --period 2ms > trace
"$PROGRAM" compare switch trace --pool 2M --cell 256,1K | tr -d , > ranking
awk '$1 == "2M" { good += $5 == 0 && $7 > 0 && $9 == "1.5M" } END { exit good != 2 }' ranking

# A reserve of one frame overflows, and there's no report.
echo 'ports 1-48 10G lossless delay=2us reserve=1518' > switch
code=0
"$PROGRAM" replay switch trace --pool 1M > out 2> err || code=$?
[ "$code" = 1 ]
[ ! -s out ]
grep -qF 'would drop a protected packet, since it reserves 6 cells, and its delay calls for 41' err

# The largest reserve takes all of the largest pool, and the most ports can't each have one.
printf 'ports 1 10G lossless delay=2us reserve=4G\nports 2 1G\n' > switch
echo '0 1 2 1518' | "$PROGRAM" replay switch - --pool 4G --cell 32 > out
grep -qF 'with 134,217,728 reserved' out
echo 'ports 0-65535 10G lossless delay=2us reserve=4G' > switch
code=0
echo '0 1 2 1518' | "$PROGRAM" replay switch - --pool 4G --cell 32 2> err || code=$?
[ "$code" = 1 ]
grep -qF 'reserve 8,796,093,022,208 cells, and the pool has only 134,217,728' err
