#!/bin/sh
# Runs each command of the built program, $PROGRAM, on inputs that are large or slow to search. Each
# check is a function that makes its own measurements, and the last lines run them all.
set -eu

# Prints a century of Earth's positions, on a circular orbit.
orbit() {
  awk 'BEGIN {
    print "jd,x,y,z"
    for (day = 0; day <= 36500; day++) {
      angle = 6.283185307179586 * day / 365.25
      printf "%d,%.9f,%.9f,%.9f\n", 2440000 + day,
        cos(angle), 0.9175 * sin(angle), 0.3978 * sin(angle)
    }
  }'
}

# Prints $1 uncorrected measurements from $2 nights, of a star with a period of $3 days. The star
# lies along the x axis, in the plane of the circular orbit above.
observe() {
  awk -v count="$1" -v nights="$2" -v period="$3" 'BEGIN {
    srand(1); tau = 6.283185307179586
    print "jd,brightness,uncertainty"
    for (i = 0; i < count; i++) {
      day = int(rand() * nights) + 0.3 * rand()
      arrival = day + cos(tau * day / 365.25) * 499.004784 / 86400
      printf "%.7f,%.4f,0.05\n", 2440000 + day, 9 + 0.4 * sin(tau * arrival / period)
    }
  }'
}

# Prints 300,000 measurements of an eclipsing binary with a period of 1.3 days.
observe_binary() {
  awk 'BEGIN {
    srand(1)
    print "bjd,brightness,uncertainty"
    for (i = 0; i < 300000; i++) {
      day = 3650 * rand(); along = cos(6.283185307179586 * day / 1.3)
      printf "%.9f,%.4f,0.02\n", 2440000 + day,
        9 + (along > 0 ? 0.6 : 0.4) * along ^ 4 + 0.02 * rand()
    }
  }'
}

# Checks that the best candidate has the period $1, and fits perfectly.
expect_best() {
  awk -v period="$1" '
    $1 == "#1" && $2 != "and" { found = ($2 / period - 1) ^ 2 < 1e-14 && $4 == "1.0000" }
    END { exit !found }
  ' report || { cat report; exit 1; }
}

# Thousands of measurements, over the default range of periods.
search_a_decade() {
  observe 5000 3650 0.0612345 > decade.csv
  "$PROGRAM" find decade.csv --earth earth.csv --ra 0 --dec 0 > report
  expect_best 0.0612345
}

# The shortest period fits nearly 5 million times in the span, which is the limit.
search_the_finest_grid() {
  observe 40 36500 0.0123456 > century.csv
  "$PROGRAM" find century.csv --earth earth.csv --ra 0 --dec 0 --min-period 0.00731 > report
  expect_best 0.0123456
}

# Three nights in ten years nearly hide a wave all over the grid, so it's made finer in many places.
search_bunched_times() {
  awk 'BEGIN {
    srand(1); split("0 1400 3650", nights)
    print "bjd,brightness,uncertainty"
    for (i = 0; i < 900; i++) {
      day = sprintf("%.7f", nights[i % 3 + 1] + 0.2 * rand())
      printf "%.7f,%.9f,0.05\n", 2440000 + day, 9 + 0.4 * sin(6.283185307179586 * day / 0.0612345)
    }
  }' > bunched.csv
  "$PROGRAM" find bunched.csv > report
  expect_best 0.0612345
}

# One very precise measurement keeps every rhythm from 2 to 25 millionths below 1. Those are slow to
# rule out, and none may be flagged.
rule_out_near_rhythms() {
  { observe 5000 3650 0.0612345; echo 2441000.1,9,0.0000025; } > flat.csv
  "$PROGRAM" find flat.csv --earth earth.csv --ra 0 --dec 0 --min-rhythm 1 > report
  grep -q 'No two of these' report
}

# Each row of a large file's corrected copy is a repeat.
count_many_repeats() {
  observe 150000 36500 0.5 | awk '!seen[$0]++' > many.csv
  "$PROGRAM" correct many.csv --earth earth.csv --ra 0 --dec 0 > copy.csv
  "$PROGRAM" correct many.csv copy.csv --earth earth.csv --ra 0 --dec 0 > both.csv 2> warnings
  rows=$(($(wc -l < many.csv) - 1))
  [ "$(wc -l < both.csv)" -eq $((2 * rows + 1)) ]
  [ "$(wc -l < warnings)" -eq 1 ]
  tr -d , < warnings | grep -q "copy.csv: $rows measurements .* repeat"
}

# A search finds half of the binary's period, and both it and a fold suggest the whole.
double_and_fold_a_binary() {
  observe_binary > binary.csv
  "$PROGRAM" find binary.csv --min-period 0.649 --max-period 0.651 > report
  grep -Eq '#1 .*twice this period \(1\.(3|30000|29999)[0-9]*\) fits better$' report
  "$PROGRAM" fold binary.csv --period 0.65 --bins 200 > report
  grep -q 'fits better.*Try --period 1.3.$' report
  [ "$(tr -d , < report | awk '/^0\./ { total += $2 } END { print total }')" -eq 300000 ]
  "$PROGRAM" fold binary.csv --period 0.65 --csv > folded.csv
  "$PROGRAM" fold folded.csv --period 0.65 --bins 200 | diff report -
}

# One year of the binary gives the same answers by its dates as with the other rows deleted.
keep_one_year() {
  observe_binary > binary.csv
  awk -F, 'NR == 1 || ($1 >= 2441000.5 && $1 <= 2441365.5)' binary.csv > year.csv
  for command in correct 'fold --period 0.65' 'find --min-period 0.6'; do
    "$PROGRAM" $command binary.csv --from 2441000.5 --to 2441365.5 > report 2> warnings
    "$PROGRAM" $command year.csv | diff report -
    tr -d , < warnings | grep -q "left out $((300001 - $(wc -l < year.csv))) of 300000 "
  done
}

orbit > earth.csv
search_a_decade
search_the_finest_grid
search_bunched_times
rule_out_near_rhythms
count_many_repeats
double_and_fold_a_binary
keep_one_year
