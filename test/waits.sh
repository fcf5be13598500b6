#!/bin/sh
# Times the waits in large files that have lengths.
. "$(dirname "$0")/helpers.sh"

# 400 menus lead to a rota of half-hour shifts. The first argument is how long a shift rings for,
# the second is where every other shift sends the call next, and the third is each menu's silence.
timed_menus() {
  shifts 30 | awk -v rings="$1" -v after="$2" -v silence="$3" '
  BEGIN {
    print "approve \"v\" max-wait 10m start { include m0 } piece m400 { include rota }"
    for (n = 0; n < 400; n++) {
      printf "piece m%d { menu \"m\" %ds { press 1 { include m%d }", n, n % 30 + 1, n + 1
      printf " press 2 { say \"s\" %ds include rota }", n + 1
      printf " silence { include %s } } }\n", silence == "repeat" ? "m" n : silence
    }
    print "piece rota { hours {"
  }
  {
    printf "%s { ring \"r\" %s { unanswered { %s } } }\n",
      $0, rings, NR % 2 ? "fallback \"v\"" : after
  }
  END { print "} }" }'
}
timed_menus 200s 'fallback "v"' rota > timed.flow
expect timed.flow 0 'The longest wait is 10m, and the limit is 10m.'
timed_menus 201s 'fallback "v"' repeat > timed.flow
expect timed.flow 1 'The longest wait is over 60m'

# A loop that lasts a second makes the wait differ from each second to the next.
timed_menus 1s 'include rota' rota > timed.flow
expect timed.flow 1 'The longest wait is 36m41s'

# A loop comes after 100,000 messages.
{ echo 'max-wait 60m start { include p0 }'; chain 'say "hold" 1s include p100000' 1s; } > chain.flow
expect chain.flow 1 'The longest wait is over 60m'

# With no limit, only the wait from the start is held to an hour.
timed_menus 3599s 'fallback "v"' rota | sed 's/max-wait 10m//' > unlimited.flow
expect unlimited.flow 0 'PASS'
timed_menus 3600s 'fallback "v"' rota | sed 's/max-wait 10m//' > unlimited.flow
expect unlimited.flow 1 'FAIL: 1 problem.'
grep -qF 'The longest wait is over 60m, and the limit is 60m.' out
