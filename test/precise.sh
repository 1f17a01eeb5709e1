#!/bin/sh
# Checks that precise measurements among rough ones don't slow down the built program, $PROGRAM.
set -eu

# Prints 20,000 measurements of a 0.5668-day star over ten years. The first $1 have an uncertainty
# of 0.001, and the rest of 0.3.
observe() {
  awk -v precise="$1" 'BEGIN {
    srand(1); tau = 6.283185307179586
    print "bjd,brightness,uncertainty"
    for (i = 0; i < 20000; i++) {
      day = int(rand() * 3650) + 0.2 * rand()
      uncertainty = i < precise ? 0.001 : 0.3
      error = uncertainty * sqrt(-2 * log(1 - rand())) * cos(tau * rand())
      printf "%.5f,%.3f,%s\n", 2457000.4 + day, 10 + 0.4 * sin(tau * day / 0.5668) + error, uncertainty
    }
  }'
}

# Searches star.csv, and prints the seconds of processor time that took. Unlike the time on the
# clock, that doesn't depend much on what else is running.
search() (
  "$PROGRAM" find star.csv "$@" > report
  times > used
  awk 'NR == 2 { split($1, time, "m"); print 60 * time[1] + time[2] }' used
)

# Checks that a search of star.csv finds the star, in at most five times $1 seconds.
expect_quick() {
  usual=$1
  shift
  seconds=$(search "$@")
  awk "BEGIN { exit !($seconds <= 5 * $usual) }" || { echo "took $seconds s, not $usual"; exit 1; }
  grep -Eq '#1  0\.566(79|80|8 )' report || { cat report; exit 1; }
}

observe 0 > star.csv
usual=$(search)
observe 4 > star.csv
expect_quick "$usual"
