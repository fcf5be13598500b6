#!/bin/sh
# Looks for dead ends and loops in files far larger than a helpline's.
. "$(dirname "$0")/helpers.sh"

# Every minute is a period of its own, and only the week's last one is left uncovered.
{
  echo 'approve "v" start { hours {'
  shifts 1 | sed '$d; s/$/ { fallback "v" }/'
  echo '} }'
} > minutes.flow
expect minutes.flow 1 'Example: call on Sun 23:59 and press nothing'
grep -qF 'in 10,080 periods' out

# A rota has a shift for every two minutes. Steps that no call gets to still count toward its size.
big_rota() {
  shifts 2 | rota "$@"
  awk 'BEGIN { for (n = 0; n < 5000; n++) print "piece spare" n " { hangup }" }'
}

# With so many periods, each way of writing the hours is tried with each way that a call can go.
for between in '{ include shift }' ','; do
  big_rota 'fallback "v"' "$between" > rota.flow
  expect rota.flow 0 'PASS'
  big_rota 'hangup' "$between" > rota.flow
  expect rota.flow 1 'DEAD END'
  big_rota 'menu "m" { press 9 { goodbye } silence { fallback "v" } }' "$between" > rota.flow
  expect rota.flow 0 'PASS'
  big_rota 'ring "r" { unanswered { include rota } }' "$between" > rota.flow
  expect rota.flow 1 'LOOP WITH NO EXIT'
  big_rota 'menu "m" { press 1 { fallback "v" } silence { include rota } }' "$between" > rota.flow
  expect rota.flow 1 'SILENT LOOP'
done

# Each of 5,040 shifts has a fallback that stays open for the given number of minutes after it ends.
# If a call can outlast that, each shift has a dead end of its own, some 30 periods on.
handovers() {
  shifts 2 $((2 + $1)) > cover
  echo 'approve "v" start { hours {'
  shifts 2 | paste - cover | awk -F '\t' '{
    print $1 " { ring \"r\" { unanswered { hours { " $2 " { fallback \"v\" } } } } }"
  }'
  echo '} }'
}
handovers 58 > handovers.flow
expect handovers.flow 1 'FAIL: 5,040 problems.'
grep -qF 'Example: call on Sun 23:59 and press nothing' out
handovers 60 > handovers.flow
expect handovers.flow 0 'PASS'

# A call hears 100,000 messages before it ends or goes round.
start='approve "v" start { include p0 }'
{ echo "$start"; chain 'fallback "v"'; } > chain.flow
expect chain.flow 0 'PASS'
{ echo "$start"; chain 'goodbye'; } > chain.flow
expect chain.flow 1 'this goodbye ends the call for a caller who has pressed nothing'
{ echo "$start"; chain 'include p0'; } > loop.flow
expect loop.flow 1 'LOOP WITH NO EXIT'

# Two keys lead to each next menu, so there are 2^200 ways to the dead end.
awk 'BEGIN {
  print "approve \"v\" start { include p0 } piece p200 { hangup }"
  for (n = 0; n < 200; n++) {
    printf "piece p%d { menu \"m\" { press 1 { include p%d }", n, n + 1
    printf " press 2 { include p%d } silence { fallback \"v\" } } }\n", n + 1
  }
}' > paths.flow
expect paths.flow 1 'FAIL: 1 problem.'

# Blocks are nested as deep as the argument says.
nest() {
  awk -v depth="$1" 'BEGIN {
    print "start {"
    for (n = 1; n < depth; n++) print "menu \"m\" { silence {"
    for (n = 1; n < depth; n++) print "} }"
    print "}"
  }'
}
nest 1000 > deep.flow
expect deep.flow 1 'the block ends without sending the call anywhere'
nest 100000 > too-deep.flow
expect too-deep.flow 2 'blocks are nested over 1000 deep'
