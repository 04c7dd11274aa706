#!/bin/sh
# Runs a whole year of a very large kindergarten through $PROGRAM: 100 children, with 10
# observations a day. They play in teams of five, which change each month.
set -eu

awk 'BEGIN {
  for (month = 1; month <= 12; month++) for (day = 1; day <= 20; day++) {
    date = sprintf("2026-%02d-%02d", month, day)
    for (child = 0; child < 100; child++) {
      if (child % 20 != day - 1) print date, "Child " child > "attendance"
    }
    for (hour = 8; hour < 18; hour++) for (team = 0; team < 20; team++) {
      game = ""
      for (place = 0; place < 5; place++) {
        child = (team * 5 + place + month) % 100
        if (child % 20 != day - 1) game = game (game == "" ? "" : ", ") "Child " child
      }
      print date, hour ":00", game > "notes"
    }
  }
}'

"$PROGRAM" attendance notes --svg picture.svg > report

expect_count() {
  found=$(grep -c -- "$2" "$1" || true)
  [ "$found" = "$3" ] || { echo "expected $3 lines with '$2' in $1, but found $found"; exit 1; }
}

# Every child misses one day, so a pair has 18 days of chances and takes them all.
expect_count report ' and .* 180 of 180  100%' 200
expect_count report ' new (0 of 180 in November)' 80
expect_count picture.svg 'class="child"' 100
expect_count picture.svg 'class="tie new" d=.*Child' 80
expect_count picture.svg 'class="group"' 8
expect_count picture.svg 'The report has 12 more groups' 1

# For the overview, one more child comes in October and November, and plays alone.
for month in 10 11; do
  echo "2026-$month-01 Sorrel" >> attendance
  for hour in 8 9 10 11 12; do echo "2026-$month-01 $hour:00 Sorrel" >> notes; done
done

# Two more are tied, but mostly alone. Both come in October, and only Teasel is back in November.
echo "2026-10-01 Teasel, Vetch" >> attendance
echo "2026-10-01 8:00 Teasel, Vetch" >> notes
echo "2026-10-01 9:00 Teasel, Vetch" >> notes
for hour in 10 11 12; do echo "2026-10-01 $hour:00 Teasel / Vetch" >> notes; done
echo "2026-11-01 Teasel (until 7:00)" >> attendance

# Yarrow comes for two looks a month, and is alone at each.
for month in 01 02 03 04 05 06 07 08 09 10 11 12; do
  echo "2026-$month-02 Yarrow (until 9:00)" >> attendance
  for hour in 8 9; do echo "2026-$month-02 $hour:00 Yarrow" >> notes; done
done

"$PROGRAM" attendance notes --since 2026-01 --svg chart.svg > overview

expect_count overview '^  Child [0-9]*\(  *4\)\{12\}$' 100
expect_count overview '^  Child [0-9]*\(  *0 of 190\)\{12\}$' 100
expect_count overview \
  '^  Sorrel  no ties in 2026-10, 2026-11; alone 5 of 5 in 2026-11; last here in 2026-11$' 1
expect_count chart.svg '>Child [0-9]*</text>' 100
expect_count chart.svg '>Sorrel</text>' 1
expect_count overview '^  Teasel  alone 3 of 5 in 2026-10; last here in 2026-11$' 1
expect_count overview '^  Yarrow  never judged; alone 24 of 24 in \(2026-.., \)\{11\}2026-12$' 1

# Vetch has left, and is only in the two tables and the chart's grid.
expect_count overview '^  Vetch ' 2
expect_count chart.svg '>Vetch</text>' 1
expect_count chart.svg 'alone 3 of 5' 1
