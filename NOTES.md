# Notes

## Open questions
None.

## Rules that must always hold
1. Being away never counts against a friendship. A pair's chances are exactly the observations at
   which both children were present and at least one of the two is named. One that either child
   missed, or that names neither, never changes their counts.
2. A child with too few observations is marked as unknown, never as isolated.
3. A group is outlined only when every pair in it meets the chosen threshold, and an outline never
   takes in a child who isn't in the group.
4. A tie is called new only if the previous month had enough observations to show that it wasn't
   one then.
5. A child with more ties is never farther from the center than a child with fewer.
6. Nobody is left out. Every child who came that month appears once in the report, and once in the
   picture.
7. A note is never silently dropped or guessed at. One that can't be read, or that disagrees with
   the attendance, is refused with its line number.

## Other rules
- There's no class list, so every name in the attendance is a child.
- The report lists every group, however many there are.
- A child's observations are the ones that name them, in company or alone. A child who was here all
  month, but whom nobody wrote down, is unknown.
- The defaults are a threshold of 25% and 5 observations. The same 5 applies to a pair's chances.
- A tie is "perhaps new" if the previous month has some observations, but too few to judge the pair,
  as when a child has just joined. It's shown apart from the ties that are known to be new.
- A well-observed child with no tie is unknown if none of their pairs can be judged, or if a pair
  that can't be judged yet is at the threshold.
- A child whose only friend is away stays isolated. Their row in the report names each of last
  month's ties that can't be judged, for any reason, in the order of the Children table. The picture
  doesn't.
- A child who came in the previous month, but not in this one, is listed as unknown.
- A month with attendance but no notes can be shown. One with no attendance is refused.
- The previous month is the calendar one, judged by the same options. An older one never stands in.
- A child is present at both the time of arriving and the time of leaving. Two stays that overlap
  or touch are refused.
- A line ends with LF or CR LF. Any other line break between two words, such as a lone CR or a word
  processor's soft return, is refused, even in a comment.
- A byte-order mark is ignored at the start of any line of either file, so files can be joined.
- A child can be named only once in an observation.
- Two names are one child if they differ only in case, spacing, invisible characters, or how an
  accent, an apostrophe or a hyphen was typed. They're shown as the attendance first spells them.
- Percentages are rounded down, so a pair under the threshold never seems to have reached it.
- "Most often with" goes by the number of games, and then by the fewer chances.
- There are at most four rings for children with ties, each for an equal range of counts, so the
  ranges can differ between months. Each ring is labeled.
- No line or outline shows through or over a ring's label. It passes behind a small patch.
- Of more than eight groups, the picture picks those that take in the most children not yet
  outlined. An outline may have a hole, or come in pieces, to leave out a child.
- The same files and options always give the same picture.
- `--svg` replaces an existing file, unless it's one of the two inputs.
