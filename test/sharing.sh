#!/bin/sh
# The built program, $PROGRAM, mustn't take longer to compare settings together than one by one.
set -eu
. "$(dirname "$0")/timing.sh"

rows() {
  timeout 60 "$PROGRAM" compare switch trace --cell "$cell" --alpha 8 --pool "$1" "$option" "$2" |
    awk 'NR > 3 { $1 = $1; print }'
}

rows_together() { rows "$pools" "$alphas" | sort; }

rows_alone() {
  for pool in $(echo "$pools" | tr , ' '); do
    for alpha in $(echo "$alphas" | tr , ' '); do rows "$pool" "$alpha"; done
  done | sort
}

# Takes a title, a cell, pools and alphas, and tries them on the files `switch` and `trace`. The
# alphas are for pauses, unless another option's name follows.
check() {
  cell=$2 pools=$3 alphas=$4 option=${5:---pause-alpha}
  usual=$(total_seconds alone rows_alone)
  took=$(total_seconds together rows_together)
  echo "$1: $took s, against $usual s"
  awk -v took="$took" -v usual="$usual" 'BEGIN { exit !(took <= 1.25 * usual + 0.2) }'
  [ -s alone ]
  cmp together alone
}

# For a long time, the replays differ only in a queue that comes after a very long one.
printf 'ports 1-2 100M\nports 3-8 10G\nports 9-48 10G lossless delay=2us\n' > switch
awk 'BEGIN {
  for (i = 0; i < 300000; i++) print 0, 3, 1, 64
  for (i = 0; i < 4000; i++) print 0, 9 + i % 4, 2, 1518
  for (i = 0; i < 1000000; i++) print 450000000 + i * 5, 9 + i % 40, 9 + (i + 7) % 40, 64
}' > trace
check 'nearly alike' 128 64M,80M,96M,112M 1/512,1/384,1/256,1/192,1/160,1/128,1/96,1/64

# Writes a backlog of packets for port 1. In each round after it, a burst of frames splits a shared
# replay, and then calm traffic lets it join again.
rounds() {
  awk "BEGIN { $* }"'
  BEGIN {
    for (i = 0; i < backlog; i++) print "0 3 1 64"
    for (round = 1; round <= rounds; round++) {
      for (i = 0; i < frames; i++) print round "000000000 4 2 " bytes
      line = round "900000000 4 3 64"
      for (i = 0; i < calm; i++) print line
    }
  }' > trace
}

ports='ports 2 25G\nports 3 100G\nports 4 100G lossless delay=2us\n'
small_alphas=1/9000,1/8000,1/7000,1/6000,1/5000,1/4000,1/3000,1/2000
rounds 'backlog = 4000000; rounds = 50; frames = 400; bytes = 1518; calm = 80000'

printf "${ports}ports 1 1M\n" > switch
check 'a backlog that stays' 128 1G "$small_alphas"

printf "${ports}ports 1 4G\n" > switch
check 'a backlog that has gone' 128 1G "$small_alphas"

# The largest pool links 30 million cells in a burst, which a join throws away.
printf "${ports}ports 1 1M\nmax-frame 65535\n" > switch
rounds 'rounds = 20; frames = 20000; bytes = 65535; calm = 300000'
check 'long chains' 32 1M,2M,4G 8

# Each setting has totals for every port, which are added to as it joins.
printf "${ports}ports 1,5-3000 10G\n" > switch
rounds 'rounds = 4; frames = 400; bytes = 1518; calm = 80000'
check 'many ports' 128 "$(seq -s , -f %gM 100 115)" "$small_alphas"

# The smallest alpha keeps port 2's peak low, and a replay is slow while a queue is near its peak.
# The others join it, and then split off for good, before port 2 is busy again.
printf 'ports 1 1M\nports 2 25G\nports 3 100G\nports 4-3000 10G\n' > switch
awk 'function repeat(count, line) { while (count--) print line }
BEGIN {
  repeat(90000, "0 3 2 64")
  repeat(300000, "10000000 3 3 64")
  repeat(2000, "200000000 3 1 1518")
  repeat(5000000, "210000000 4 2 64")
}' > trace
check 'a low peak' 256 4M 1/16000,1/8,1/7,1/6,1/5,1/4,1/3,1/2 --alpha
