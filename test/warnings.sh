#!/bin/sh
# Runs the built program, $PROGRAM, on large files that get warnings. It starts in an empty folder.
set -eu

# Checks a file, and expects this exit code and a line with this text. Each takes a few seconds, so
# a minute of CPU time means that the work has grown much faster than the file.
expect() {
  code=0
  (ulimit -t 60; exec "$PROGRAM" "$1") > out 2>&1 || code=$?
  if [ "$code" != "$2" ] || ! grep -qF -- "$3" out; then
    echo "$1: expected exit code $2 and '$3', but got $code and: $(tail -n 3 out | cut -c 1-200)"
    exit 1
  fi
}

# A rota has a shift for every two minutes, written as many times as the first argument says. The
# second is what each shift does.
rota() {
  awk -v times="$1" -v shift="$2" '
  function clock(m) { return sprintf("%02d:%02d", m % 1440 / 60, m % 60) }
  BEGIN {
    split("mon tue wed thu fri sat sun", days)
    print "approve \"v\" start { include rota } piece shift { " shift " } piece rota { hours {"
    for (n = 0; n < times; n++) {
      for (m = 0; m < 10080; m += 2) {
        printf "%s %s-%s { include shift }\n", days[int(m / 1440) + 1], clock(m), clock(m + 2)
      }
    }
    print "} }"
  }' > rota.flow
}
rota 2 'fallback "v"'
expect rota.flow 0 'with 5,040 warnings'
rota 1 'menu "m" { press 1 { ring "r" { unanswered { goodbye } } } silence { fallback "v" } }'
expect rota.flow 0 'this goodbye can end the call after an unanswered ring or a silence'

# A goodbye comes 100,000 messages after an unanswered ring.
awk 'BEGIN {
  print "approve \"v\" start { menu \"m\" { press 1 { ring \"r\" { unanswered { include p0 } } }"
  print "silence { fallback \"v\" } } } piece p100000 { goodbye }"
  for (n = 0; n < 100000; n++) printf "piece p%d { say \"hold\" include p%d }\n", n, n + 1
}' > chain.flow
expect chain.flow 0 'with 1 warning'
