# Playmate Circles

Reads a kindergarten's attendance and its teachers' notes on who is playing together. It prints a
month's report, and draws the children on rings, with the widely connected nearer the center,
friends in neighboring wedges, groups outlined and new ties in orange.

    stet build
    tmp/main sample/attendance.txt sample/notes.txt --svg tmp/november.svg
    tmp/main sample/attendance.txt sample/notes.txt --month 2026-10 --threshold 40

| Option | Meaning |
|-|-|
| `--svg FILE` | Also save the picture. In a browser, point at a line to see its counts. |
| `--month YYYY-MM` | The month to show. The default is the latest in the notes. |
| `--threshold PERCENT` | How much of a pair's chances it takes to make a tie. The default is 25. |
| `--min-observations N` | How many observations it takes to judge a child or a pair. The default is 5. |

It exits with 1 for mistakes in the files, which it lists by line, with 2 for a bad option or an
unreadable file, and with 3 if its output can't be written.

## The two files
Both are UTF-8 text, in any order of dates. A line that begins with `#` is a comment. Use made-up
names. Their case doesn't matter, and they can have spaces, but none of `, / : ( ) #`.

The **attendance** says who was here each day:

    2026-11-02 Alder, Birch, Clover, Fern (until 12:00), Moss (from 9:00), Wren

Each line of the **notes** is an *observation*: one look around, on a 24-hour clock, with a slash
between games. Write down children who are playing alone too. Lines with the same date and time
count as one observation.

    2026-11-02 9:30 Alder, Birch / Clover, Fern / Moss

## What it shows
- A pair's **chances** are the observations at which both children were present. They're a **tie**
  if they played together in at least the threshold's share of those.
- A child who is named in too few observations is **unknown**, and is listed beside the rings, since
  the outer ring means "no ties". Such a child's pairs aren't judged, nor is a pair with too few
  chances.
- A **group** is three or more children of whom every pair is a tie, and whom nobody else could
  join. The report lists them all, and the picture outlines up to eight.
- A tie is **new** if the pair was under the threshold in the previous month, and **perhaps new**
  if that month had too few observations of them.

A year of notes on 100 children takes about a second. A threshold so low that most pairs of so large
a class are ties makes millions of groups, and takes minutes and gigabytes.

## What's proved, and what's tested
Proved, for any observations once they've been read:
- A pair's chances are exactly the observations at which both were present. An observation that
  either of them missed doesn't change their counts.
- A pair is judged a tie exactly when there are enough observations and it meets the threshold.
- A child who is named in too few of the month's observations is unknown. No child is isolated while
  one of their pairs is at the threshold.
- Every pair in a group that's found is a tie that month.
- A listed tie is new exactly when the previous month's observations show that it wasn't one.
- A child with more ties is never given a ring farther out. Each child on the roster gets exactly one
  wedge, unless they're unknown, and then none.

Only tested: reading the files, and so who was present and who is on the roster; that every tie and
group is found; that friends sit close together, which is a search and may miss the best order; that
discs don't overlap and outlines leave out other children; and the text and SVG that show the
findings. Indexes and arithmetic that the compiler can't prove safe are checked at run time.
