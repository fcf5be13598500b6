#!/bin/sh
# Looks for unused hours, and goodbyes that cut a caller off, in large files.
. "$(dirname "$0")/helpers.sh"

# A rota has a shift for every two minutes, and each is written twice.
{ shifts 2; shifts 2; } | rota 'fallback "v"' > rota.flow
expect rota.flow 0 'with 5,040 warnings'

# Each of those shifts can cut a caller off.
menu='menu "m" { press 1 { ring "r" { unanswered { goodbye } } } silence { fallback "v" } }'
shifts 2 | rota "$menu" > rota.flow
expect rota.flow 0 'this goodbye can end the call after an unanswered ring or a silence'

# A goodbye comes 100,000 messages after an unanswered ring.
{
  echo 'approve "v" start { menu "m" { press 1 { ring "r" { unanswered { include p0 } } }'
  echo 'silence { fallback "v" } } }'
  chain 'goodbye'
} > chain.flow
expect chain.flow 0 'with 1 warning'
