#!/bin/sh
# Runs the built program, $PROGRAM, on files far larger than a helpline's. It starts in an empty
# folder.
set -eu

# Checks a file, and expects this exit code and a line with this text. Each takes a few seconds, so
# a minute of CPU time means that the work has grown much faster than the file.
expect() {
  code=0
  (ulimit -t 60; exec "$PROGRAM" "$1") > out 2>&1 || code=$?
  if [ "$code" != "$2" ] || ! grep -qF -- "$3" out; then
    echo "$1: expected exit code $2 and '$3', but got $code and: $(tail -n 3 out | cut -c 1-200)"
    exit 1
  fi
}

# Every minute is a period of its own, and only the week's last one is left uncovered.
awk 'BEGIN {
  split("mon tue wed thu fri sat sun", days)
  print "approve \"v\" start { hours {"
  for (m = 0; m < 10079; m++) {
    t = m % 1440
    printf "%s %02d:%02d-%02d:%02d { fallback \"v\" }\n",
      days[int(m / 1440) + 1], t / 60, t % 60, (t + 1) / 60, (t + 1) % 60
  }
  print "} }"
}' > minutes.flow
expect minutes.flow 1 'Example: call on Sun 23:59 and press nothing'
grep -qF 'in 10,080 periods' out

# A rota has a shift for every two minutes. The first argument is the text between two shifts'
# hours, and the second is what each shift does.
rota() {
  awk -v between="$1" -v shift="$2" 'BEGIN {
    split("mon tue wed thu fri sat sun", days)
    print "approve \"v\" start { include rota } piece shift { " shift " } piece rota { hours {"
    for (m = 0; m < 10080; m += 2) {
      t = m % 1440
      printf "%s %s %02d:%02d-%02d:%02d\n",
        m ? between : "", days[int(m / 1440) + 1], t / 60, t % 60, (t + 2) / 60, (t + 2) % 60
    }
    print "{ include shift } } }"

    # Steps that no call gets to still count toward the size.
    for (n = 0; n < 5000; n++) print "piece spare" n " { hangup }"
  }' > rota.flow
}

# With so many periods, each way of writing the hours is tried with each way that a call can go.
for between in '{ include shift }' ','; do
  rota "$between" 'fallback "v"'
  expect rota.flow 0 'PASS'
  rota "$between" 'hangup'
  expect rota.flow 1 'DEAD END'
  rota "$between" 'menu "m" { press 9 { goodbye } silence { fallback "v" } }'
  expect rota.flow 0 'PASS'
  rota "$between" 'ring "r" { unanswered { include rota } }'
  expect rota.flow 1 'LOOP WITH NO EXIT'
  rota "$between" 'menu "m" { press 1 { fallback "v" } silence { include rota } }'
  expect rota.flow 1 'SILENT LOOP'
done

# Each of 5,040 shifts has a fallback that stays open for the given number of minutes after it ends.
# If a call can outlast that, each shift has a dead end of its own, some 30 periods on.
handovers() {
  awk -v cover="$1" 'function clock(m) { return sprintf("%02d:%02d", m % 1440 / 60, m % 60) }
  BEGIN {
    split("mon tue wed thu fri sat sun", days)
    print "approve \"v\" start { hours {"
    for (m = 0; m < 10080; m += 2) {
      opens = days[int(m / 1440) + 1] " " clock(m)
      printf "%s-%s { ring \"r\" { unanswered { hours { %s-%s { fallback \"v\" } } } } }\n",
        opens, clock(m + 2), opens, clock(m + 2 + cover)
    }
    print "} }"
  }' > handovers.flow
}
handovers 58
expect handovers.flow 1 'FAIL: 5,040 problems.'
grep -qF 'Example: call on Sun 23:59 and press nothing' out
handovers 60
expect handovers.flow 0 'PASS'

# Each of 100,000 pieces includes the next, and the last is given by the argument.
chain() {
  awk -v last="$1" 'BEGIN {
    print "approve \"v\" start { include p0 }"
    for (n = 0; n < 100000; n++) printf "piece p%d { say \"hold\" include p%d }\n", n, n + 1
    print "piece p100000 { " last " }"
  }'
}
chain 'fallback "v"' > chain.flow
expect chain.flow 0 'PASS'
chain 'goodbye' > chain.flow
expect chain.flow 1 'this goodbye ends the call for a caller who has pressed nothing'
chain 'include p0' > loop.flow
expect loop.flow 1 'LOOP WITH NO EXIT'

# Two keys lead to each next menu, so there are 2^200 ways to the dead end.
awk 'BEGIN {
  print "approve \"v\" start { include p0 } piece p200 { hangup }"
  for (n = 0; n < 200; n++) {
    printf "piece p%d { menu \"m\" { press 1 { include p%d } press 2 { include p%d }", n, n + 1, n + 1
    print " silence { fallback \"v\" } } }"
  }
}' > paths.flow
expect paths.flow 1 'FAIL: 1 problem.'

# Blocks are nested as deep as the argument says.
nest() {
  awk -v depth="$1" 'BEGIN {
    print "start {"
    for (n = 1; n < depth; n++) print "menu \"m\" { silence {"
    for (n = 1; n < depth; n++) print "} }"
    print "}"
  }'
}
nest 1000 > deep.flow
expect deep.flow 1 'the block ends without sending the call anywhere'
nest 100000 > too-deep.flow
expect too-deep.flow 2 'blocks are nested over 1000 deep'

# A routing that passes doesn't exit with 0 if its report was lost.
if [ -w /dev/full ]; then
  echo 'approve "v" start { fallback "v" }' > good.flow
  code=0
  "$PROGRAM" good.flow > /dev/full 2> out || code=$?
  [ "$code" = 2 ]
  grep -qF 'the report is incomplete' out
fi
