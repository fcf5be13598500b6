# What the scripts in this folder share. Each starts in an empty folder, with the built program in
# $PROGRAM. This file has no #! line, so it isn't run as a test.
set -eu

# expect FILE CODE TEXT: checks the file, and expects this exit code and a line with this text. The
# output is left in `out`. Each takes a few seconds, so a minute of CPU time means that the work has
# grown much faster than the file.
expect() {
  code=0
  (ulimit -t 60; exec "$PROGRAM" "$1") > out 2>&1 || code=$?
  if [ "$code" != "$2" ] || ! grep -qF -- "$3" out; then
    echo "$1: expected exit code $2 and '$3', but got $code and: $(tail -n 3 out | cut -c 1-200)"
    exit 1
  fi
}

# shifts EVERY [LASTING]: prints hours such as "mon 00:00-00:02", a line for every so many minutes
# of the week. Each lasts until the next opens, or else for the given number of minutes.
shifts() {
  awk -v every="$1" -v lasting="${2:-$1}" '
  function clock(t) { return sprintf("%02d:%02d", (t > 1440 ? t - 1440 : t) / 60, t % 60) }
  BEGIN {
    split("mon tue wed thu fri sat sun", days)
    for (m = 0; m < 10080; m += every) {
      print days[int(m / 1440) + 1], clock(m % 1440) "-" clock(m % 1440 + lasting)
    }
  }'
}

# rota STEPS [BETWEEN]: prints a routing in which all the hours on standard input lead to these
# steps. Each line gets a branch of its own, unless BETWEEN is a comma.
rota() {
  echo "approve \"v\" start { include rota } piece shift { $1 } piece rota { hours {"
  sed "1!s/^/${2:-"{ include shift }"} /"
  echo '{ include shift } } }'
}

# chain STEPS [LENGTH]: prints the pieces p0 to p100000. The last has these steps, and each of the
# others has a message and includes the next.
chain() {
  awk -v seconds="${2:-}" 'BEGIN {
    for (n = 0; n < 100000; n++) {
      printf "piece p%d { say \"hold\" %s include p%d }\n", n, seconds, n + 1
    }
  }'
  echo "piece p100000 { $1 }"
}
