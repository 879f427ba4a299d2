#!/bin/sh
# Runs ten million packets with priorities through the built program, $PROGRAM.
set -eu
. "$(dirname "$0")/timing.sh"

# Replays a trace into the file `report`, and fails if that takes a minute of CPU time.
replay() {
  took=$(user_seconds printed "$PROGRAM" replay switch "$@")
  echo "$took s"
  awk -v took="$took" 'BEGIN { exit !(took < 60) }'
  tr -d , < printed > report
}

# Fails unless there were pauses, and priority 0 lost some of its packets and priority 3 none.
check() {
  awk -v lossy="$1" -v protected="$2" '
    $1 == "pauses" { good += $2 > 0 }
    NF == 5 && $1 == 0 { good += $2 == lossy && $3 > 0 }
    NF == 5 && $1 == 3 { good += $2 == protected && $3 == 0 }
    END { exit good != 3 }
  ' report
}

echo 'ports 1-48 10G lossless delay=2us priorities=3' > switch
"$PROGRAM" incast switch --packets 7000000 --period 2ms --priority 3 > trace
"$PROGRAM" incast switch --packets 3000000 --answer 8K --seed 2 >> trace
replay trace --pool 2M
check 3000000 7000000

# Settings that share a replay get the results that they get alone.
alone=$(awk '$1 == "drops" || $1 == "pauses" { print $2 }' report)
"$PROGRAM" compare switch trace --pool 2M --alpha 1/2,1,4 | tr -d , > ranking
[ "$alone" = "$(awk '$3 == 1 { print $5; print $7 }' ranking)" ]

# Every packet is ready at once, so the unprotected ones pass a backlog of a million.
awk 'BEGIN { for (n = 0; n < 1400000; n++) print 0, 1 + n % 4, 5, 64 + n % 1400, (n % 7 ? 3 : 0) }' > trace
replay trace
check 200000 1200000

# With the most ports that there can be, unprotected packets' account needs a 17th bit.
echo 'ports 0-65535 10G lossless delay=100ns priorities=3' > switch
awk 'BEGIN { for (n = 0; n < 3 * 65536; n++) print 0, n % 65536, 0, 1518, (n < 65536 ? 0 : 3) }' > trace
replay trace --pool 230M
check 65536 131072
