# Notes

## Open questions
None.

## Rules that must always hold
1. Being away never counts against a friendship. A pair's chances are exactly the observations at
   which both children were present and at least one of the two is named. One that either child
   missed, or that names neither, never changes their counts.
2. A child with too few observations is marked as unknown, never as isolated.
3. A group is outlined only when every pair in it meets the chosen threshold, and an outline never
   takes in a child who isn't in the group.
4. A tie is called new only if the previous month had enough observations to show that it wasn't
   one then.
5. A child with more ties is never farther from the center than a child with fewer.
6. Nobody is left out. Every child who came in a month appears once in its report, and once in its
   picture. Every child who came in an overview's months appears once in each of its tables, and
   once in its chart.
7. A note is never silently dropped or guessed at. One that can't be read, or that disagrees with
   the attendance, is refused with its line number. That's within the limits that README.md gives
   for names, times and joining files.
8. A child is missing from "To watch" only if the latest month that judges them shows a tie. Being
   away or unnoted never clears a month with no ties, and never counts as one. A child has every
   remark that their months call for, unless they have such a tie and came in neither of the
   overview's last two months. Then they have none, which changes their place in the chart, but
   never a cell of the tables or the chart.
9. Each number or `?` in the overview's first table and in the chart agrees with that month's own
   report, under the same options.

## Other rules
- A child whose only friend is away has no ties that month, in an overview too. The report names the
  ties that can't be judged in the order of its Children table. The picture doesn't name them.
- A child who came in the previous month, but not in this one, is listed as unknown.
- A month with attendance but no notes can be shown. One with no attendance is refused.
- The previous month is the calendar one, judged by the same options. An older one never stands in.
- A child is present at both the time of arriving and the time of leaving. Two stays that overlap
  or touch are refused.
- A line ends with LF or CR LF. Any other line break between two words, such as a lone CR or a word
  processor's soft return, is refused, even in a comment.
- A byte-order mark is ignored at the start of any line of either file, so files can be joined.
- A date in a name or a comment counts only if it's a real one, written as `2026-11-04`. A time in a
  comment counts even if it's before 6:00, or has something straight after it, as in
  `# (2026-11-04 9:30)`. A tab or any other blank counts as a space there, but a byte-order mark
  doesn't.
- A child can be named only once in an observation.
- Names also match if they differ in the amount of space between words, in invisible characters, or
  in whether an accent was typed as part of its letter. They're shown as the attendance first spells
  them.
- Percentages are rounded down, so a pair under the threshold never seems to have reached it.
- "Most often with" goes by the number of games, and then by the fewer chances.
- There are at most four rings for children with ties, each for an equal range of counts, so the
  ranges can differ between months. Each ring is labeled.
- No line or outline shows through or over a ring's label. It passes behind a small patch.
- Of more than eight groups, the picture picks those that take in the most children not yet
  outlined. An outline may have a hole, or come in pieces, to leave out a child.
- A tie that's only perhaps new is dashed, to tell it from those that are known to be new.
- The same files and options always give the same picture.
- `--svg` replaces an existing file, unless it's one of the two inputs.
- An overview knows nothing of the months before `--since`. A child who came only then has no row,
  and a tie from then is never a "last tie".
- A `--since` after the last month is refused only once the options, the files, the month and the
  name of the picture have passed. Whether the picture could be saved isn't tried.
- The chart's shades run up to the most ties in that chart, or to 2, so they can differ between
  charts. No ties is outside that scale, and is the only red.
- In the chart, the children who aren't to be watched follow in the tables' order. Remarks wrap, and
  the page grows to fit. A name or a remark is never shortened.
