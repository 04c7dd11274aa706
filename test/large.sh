#!/bin/sh
# Runs a whole year of a very large kindergarten through $PROGRAM: 100 children, with 10
# observations a day. They play in teams of five, which change each month.
set -eu

awk 'BEGIN {
  for (month = 1; month <= 12; month++) for (day = 1; day <= 20; day++) {
    date = sprintf("2026-%02d-%02d", month, day)
    for (child = 0; child < 100; child++) {
      if (child % 20 != day - 1) print date, "Child " child > "attendance"
    }
    for (hour = 8; hour < 18; hour++) for (team = 0; team < 20; team++) {
      game = ""
      for (place = 0; place < 5; place++) {
        child = (team * 5 + place + month) % 100
        if (child % 20 != day - 1) game = game (game == "" ? "" : ", ") "Child " child
      }
      print date, hour ":00", game > "notes"
    }
  }
}'

"$PROGRAM" attendance notes --svg picture.svg > report

expect_count() {
  found=$(grep -c -- "$2" "$1" || true)
  [ "$found" = "$3" ] || { echo "expected $3 lines with '$2' in $1, but found $found"; exit 1; }
}

# Every child misses one day, so a pair has 18 days of chances and takes them all.
expect_count report ' and .* 180 of 180  100%' 200
expect_count report ' new (0 of 180 in November)' 80
expect_count picture.svg 'class="child"' 100
expect_count picture.svg 'class="tie new" d=.*Child' 80
expect_count picture.svg 'class="group"' 8
expect_count picture.svg 'The report has 12 more groups' 1

# For the overview, one more child comes from October on, and plays alone until they leave.
for month in 10 11; do
  echo "2026-$month-01 Sorrel" >> attendance
  for hour in 8 9 10 11 12; do echo "2026-$month-01 $hour:00 Sorrel" >> notes; done
done

"$PROGRAM" attendance notes --since 2026-01 --svg chart.svg > overview

expect_count overview '^  Child [0-9]*\(  *4\)\{12\}$' 100
expect_count overview '^  Child [0-9]*\(  *0 of 190\)\{12\}$' 100
expect_count overview \
  '^  Sorrel  no ties in 2026-10, 2026-11; alone 5 of 5 in 2026-11; last here in 2026-11$' 1
expect_count chart.svg '>Child [0-9]*</text>' 100
expect_count chart.svg '>Sorrel</text>' 1
