#!/bin/sh
# Runs five million packets through the built program, $PROGRAM, with too little memory for them.
set -eu

printf 'ports 1-24 10G\nports 25-48 25G lossless delay=2us\n' > switch
"$PROGRAM" incast switch --packets 5000000 --period 2ms > trace
"$PROGRAM" replay switch trace --pool 1M | tr -d , > details

# Every copy in the trace is either sent or lost. The lossy ports all drop, and the lossless ones
# all pause and drop nothing.
copies=$(awk '{ copies += split($3, targets, ",") } END { print copies }' trace)
awk -v copies="$copies" '
  $1 ~ /^[0-9]+$/ {
    received += $2
    ended += $8 + $9
    good += $1 <= 24 ? ($3 > 0) : ($3 == 0 && $4 > 0)
  }
  END { exit !(received == 5000000 && ended == copies && good == 48) }
' details

# On all cores, the results are the same each time, and the same as those of a replay by itself.
for run in first second; do
  "$PROGRAM" compare switch trace --pool 1M,4M --cell 128,256 --alpha 1,4 | tr -d , > "$run"
done

cmp first second
alone=$(awk '$1 == "drops" || $1 == "pauses" { print $2 }' details)
together=$(awk '$1 == "1M" && $2 == 256 && $3 == 1 { print $5; print $7 }' first)
[ "$alone" = "$together" ]

# A pipe is read whole, and a file as it's replayed, with the same results.
cat trace | "$PROGRAM" replay switch - --pool 1M | tr -d , | cmp - details

# Writing to a named pipe moves its modification time, but that's no change to a trace.
mkfifo pipe
cat trace > pipe &
"$PROGRAM" replay switch pipe --pool 1M | tr -d , | cmp - details

# A file that keeps changing gets no report, whether it's named or is standard input.
for name in trace -; do
  rm -f code
  (set +e; "$PROGRAM" compare switch "$name" --alpha "$(seq -s , 40)" < trace > out 2> err; echo $? > code) &
  until [ -s code ]; do touch trace; done
  [ "$(cat code)" = 2 ]
  [ ! -s out ]
  grep -qxF "buffertune: $name: it changed during the run" err
done
