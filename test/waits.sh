#!/bin/sh
# Runs the built program, $PROGRAM, on large files that have lengths. It starts in an empty folder.
set -eu

# Checks a file, and expects this exit code and a line with this text. Each takes a few seconds, so
# a minute of CPU time means that the work has grown much faster than the file.
expect() {
  code=0
  (ulimit -t 60; exec "$PROGRAM" "$1") > out 2>&1 || code=$?
  if [ "$code" != "$2" ] || ! grep -qF -- "$3" out; then
    echo "$1: expected exit code $2 and '$3', but got $code and: $(tail -n 3 out | cut -c 1-200)"
    exit 1
  fi
}

# 400 menus lead to a rota of half-hour shifts. The first argument is how long a shift rings for,
# the second is where every other shift sends the call next, and the third is each menu's silence.
timed_rota() {
  awk -v rings="$1" -v after="$2" -v silence="$3" '
  function clock(m) { return sprintf("%02d:%02d", m % 1440 / 60, m % 60) }
  BEGIN {
    split("mon tue wed thu fri sat sun", days)
    print "approve \"v\" max-wait 10m start { include m0 } piece m400 { include rota }"
    for (n = 0; n < 400; n++) {
      printf "piece m%d { menu \"m\" %ds { press 1 { include m%d }", n, n % 30 + 1, n + 1
      printf " press 2 { say \"s\" %ds include rota }", n + 1
      printf " silence { include %s } } }\n", silence == "repeat" ? "m" n : silence
    }
    print "piece rota { hours {"
    for (m = 0; m < 10080; m += 30) {
      printf "%s %s-%s { ring \"r\" %s { unanswered { %s } } }\n",
        days[int(m / 1440) + 1], clock(m), clock(m + 30), rings, m % 60 ? after : "fallback \"v\""
    }
    print "} }"
  }' > timed.flow
}
timed_rota 200s 'fallback "v"' rota
expect timed.flow 0 'The longest wait is 10m, and the limit is 10m.'
timed_rota 201s 'fallback "v"' repeat
expect timed.flow 1 'The longest wait is over 60m'

# A loop that lasts a second makes the wait differ from each second to the next.
timed_rota 1s 'include rota' rota
expect timed.flow 1 'The longest wait is 36m41s'

# A loop comes after 100,000 messages.
awk 'BEGIN {
  print "max-wait 60m start { include p0 }"
  for (n = 0; n <= 100000; n++) {
    printf "piece p%d { say \"hold\" 1s include p%d }\n", n, n < 100000 ? n + 1 : n
  }
}' > chain.flow
expect chain.flow 1 'The longest wait is over 60m'

# With no limit, only the wait from the start is held to an hour.
timed_rota 3599s 'fallback "v"' rota
sed 's/max-wait 10m//' timed.flow > unlimited.flow
expect unlimited.flow 0 'PASS'
timed_rota 3600s 'fallback "v"' rota
sed 's/max-wait 10m//' timed.flow > unlimited.flow
expect unlimited.flow 1 'FAIL: 1 problem.'
grep -qF 'The longest wait is over 60m, and the limit is 60m.' out
