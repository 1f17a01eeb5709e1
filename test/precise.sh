#!/bin/sh
# Checks that precise measurements among rough ones don't slow down the built program, $PROGRAM.
set -eu

# Prints 20,000 measurements of a 0.5668-day star over ten years. The first $1 have an uncertainty
# of 0.001 and are from the first $2 nights, and the rest have one of 0.3.
observe() {
  awk -v precise="$1" -v nights="$2" 'BEGIN {
    srand(1); tau = 6.283185307179586
    print "bjd,brightness,uncertainty"
    for (i = 0; i < 20000; i++) {
      day = int(rand() * (i < precise ? nights : 3650)) + 0.2 * rand()
      uncertainty = i < precise ? 0.001 : 0.3
      error = uncertainty * sqrt(-2 * log(1 - rand())) * cos(tau * rand())
      printf "%.5f,%.3f,%s\n", 2457000.4 + day, 10 + 0.4 * sin(tau * day / 0.5668) + error, uncertainty
    }
  }'
}

# Searches star.csv, and prints the seconds of processor time that took. Unlike the time on the
# clock, that doesn't depend much on what else is running.
search() (
  "$PROGRAM" find star.csv "$@" > report 2> warnings
  times > used
  awk 'NR == 2 { split($1, time, "m"); print 60 * time[1] + time[2] }' used
)

# Checks that a search of star.csv finds the star, in at most five times $1 seconds.
expect_quick() {
  usual=$1
  shift
  seconds=$(search "$@")
  awk "BEGIN { exit !($seconds <= 5 * $usual) }" || { echo "took $seconds s, not $usual"; exit 1; }
  grep -Eq '#1  0\.566(79|80|8 )' report || { cat report; exit 1; }
}

observe 0 3650 > star.csv
usual=$(search)
observe 4 3650 > star.csv
expect_quick "$usual"

# The same goes for any number of them, however they're spread. A smaller range keeps this quick.
observe 0 3650 > star.csv
usual=$(search --min-period 0.5)
for nights in 1 30 3650; do
  for precise in 1 2 3 4 5 6 8 12 20 100 1000 10000; do
    echo "$precise precise measurements from $nights nights"
    observe "$precise" "$nights" > star.csv
    expect_quick "$usual" --min-period 0.5
  done
done
