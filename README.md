# Playmate Circles

Playmate Circles helps a kindergarten's teachers to notice a child who has nobody to play with. It
reads the attendance and the teachers' notes on who is playing together, and works out which pairs
of children play together often, allowing for the times when either was away. It prints a report on
one month and draws it as a picture, or gives an overview of several months and says whom to watch.

## How to run it
Run these commands from the top of the project. They build the program, write a small attendance
file and some notes, and report on them.

```sh
stet build
cat > tmp/attendance.txt <<END
2026-11-02 Alder, Birch, Clover, Moss, Wren (until 10:00)
2026-11-03 Alder, Clover, Moss
2026-11-04 Alder, Birch, Clover, Moss
END
cat > tmp/notes.txt <<END
2026-11-02 9:30 Alder, Birch, Clover / Moss / Wren
2026-11-02 11:00 Alder, Birch / Clover / Moss
2026-11-02 13:30 Alder, Birch, Clover / Moss
2026-11-03 9:30 Alder, Clover, Moss
2026-11-04 9:30 Alder, Birch / Clover / Moss
2026-11-04 11:00 Alder, Birch, Clover / Moss
END
tmp/main tmp/attendance.txt tmp/notes.txt --svg tmp/november.svg
```

The last command prints this report:

    Playmate circles, November 2026
    6 observations. A tie is a pair who played together in at least 25% of their chances.
    It takes 5 observations to judge a child or a pair. October has no notes to compare with.

    No ties this month
      Moss  most often with Alder, 1 of 6

    Unknown: too few observations to tell
      Wren  here for 1, noted in 1

    Groups in which every pair is a tie
      1  Alder, Birch, Clover

    Children
      Name    Here  Noted     Ties  Most often with
      Alder      6      6        2  Birch, 5 of 5
      Birch      5      5        2  Alder, 5 of 5
      Clover     6      6        2  Alder, 4 of 6
      Moss       6      6        0  Alder, 1 of 6
      Wren       1      1  unknown

    Ties
      Alder and Birch   5 of 5  100%
      Alder and Clover  4 of 6   66%
      Birch and Clover  3 of 5   60%

Each pair in the list of *ties* plays together often. Birch was away for one of the six
observations, so Birch's pairs have only five chances. Wren went home early, and is called unknown,
since one observation can't show whether a child has friends.

The command also saves a picture, which you can open in a browser. It draws the children on rings,
with the widely connected nearer the center and friends in neighboring wedges. Groups are outlined,
and ties that are new since the previous month are orange.

To see several months at once, add `--since`. The folder sample/ has two months of a larger class:

    tmp/main sample/attendance.txt sample/notes.txt --since 2026-10 --svg tmp/autumn.svg

That overview begins as follows, and goes on with two tables that have a column for each month:

    Playmate circles, October 2026 to November 2026
    A tie is a pair who played together in at least 25% of their chances.
    It takes 5 observations to judge a child or a pair.

    To watch
      Moss    no ties in 2026-11; last tie with Clover in 2026-10; alone 18 of 27 in 2026-11
      Sorrel  no ties in 2026-10; alone 22 of 34 in 2026-10
      Wren    never judged; noted 3 of 40 in 2026-11

The command takes the attendance and then the notes, and has these options:

| Option | Meaning |
|-|-|
| `--svg FILE` | Also save the picture. In a browser, point at a line to see its counts. |
| `--month YYYY-MM` | The month to show. The default is the latest in the notes. |
| `--since YYYY-MM` | Show an overview from this month to the one that would be shown. The picture is then a chart. |
| `--threshold PERCENT` | How much of a pair's chances it takes to make a tie. The default is 25. |
| `--min-observations N` | How many observations it takes to judge a child or a pair. The default is 5. |

It exits with 1 for mistakes in the files, which it lists by line, with 2 for a bad option or an
unreadable file, and with 3 if its output can't be written.

## The two files
Both files are UTF-8 text, in any order of dates. A line that begins with `#` is a comment. Use
made-up names. Their case doesn't matter, and they can have spaces, but none of `, / : ( ) #`, and
no date.

The **attendance** says who was here each day:

    2026-11-02 Alder, Birch, Clover, Fern (until 12:00), Moss (from 9:00), Wren

Each line of the **notes** is an *observation*: one look around, on a 24-hour clock, with a slash
between games. Write down children who are playing alone too. Lines with the same date and time
count as one observation. You can note one game at a time, but two children who are noted apart at
different minutes use two of their chances, so give every game of one look the same time.

    2026-11-02 9:30 Alder, Birch / Clover, Fern / Moss

Some slips in these files can't be caught, so read [Limits and warnings](#limits-and-warnings)
before you rely on a report.

## What it shows
- A pair's **chances** are the observations at which both children were present and at least one of
  the two is named, in company or alone. They're a **tie** if they played together in at least the
  threshold's share of those.
- A child who is named in too few observations is **unknown**, and is listed beside the rings, since
  the outer ring means "no ties". Such a child's pairs aren't judged, nor is a pair with too few
  chances.
- A child with **no ties** is listed first in the report, with any of their ties from the previous
  month that can't be judged now, as when the friend is away. They're unknown instead if none of
  their pairs can be judged, or if they may have a tie that can't be judged yet. That takes a pair
  at the threshold whose games together are also the threshold's share of the times that the child
  is noted. At 25%, a visitor in 2 of a child's 8 games is enough, and in 2 of 9 isn't.
- A **group** is three or more children of whom every pair is a tie, and whom nobody else could
  join. The report lists them all, and the picture outlines up to eight.
- A tie is **new** if the pair was under the threshold in the previous month, and **perhaps new**
  if that month had some observations, but too few to judge the pair.

## The overview
With `--since`, the overview covers each month that has attendance, up to the **last month**, which
is the one that would otherwise be shown. A `--since` after that is a bad option. Two tables give
each child's ties in each month, and how often they were noted **alone**, in a game of one.

Above them is **To watch**, which lists each child who has any of these remarks. Those with the most
months without ties come first. A month *judges* a child who came and isn't unknown in it, and "the
minimum" is `--min-observations`.

| Remark | When |
|-|-|
| never judged | No month judges them. |
| no ties in 2026-09, 2027-01 | The latest month that judges them shows no ties. It lists each such month since their last tie. |
| last tie with Clover in 2026-08 | They had a tie before those months. It names all that they had then. |
| alone 18 of 27 in 2026-11 | In the latest month in which they're noted at least the minimum, they're alone at least half the time. |
| alone 8 of 8 in 2026-10, 2026-12 | In all the months after that one together, or in all the months if there's none, they're noted at least the minimum, and alone at least half the time. It lists the months that note them, and replaces the remark above. |
| noted 3 of 40 in 2026-11 | In the latest month in which they're here for at least the minimum, they're noted less than that. |
| last here in 2026-10 | They have another remark, and didn't come in the last month. |

A child **has left** if they're in the attendance of neither of the overview's last two months,
which are the last two columns of its tables. One day in either is enough to count as coming, even
if no note names them. A month with no attendance has no column, and days after the last month don't
count. With one or two columns, nobody has left.

A child who has left has no remarks, and so is off the list, if the latest month that judges them
shows a tie. One who had no ties then, or was never judged, stays on it, since being away never
clears those. Either way, they're still in both tables and the chart, and may be named as another
child's last tie. A child who comes back is listed again, with their earlier months.

The chart has the table of ties as a grid, in darker green for more ties and in red for none. The
children to watch come first, with their remarks.

## What's proved, and what's tested
The proved rules are about what the program works out once the two files have been read. They don't
cover reading the files, printing or drawing the answers, or a run that panics or doesn't finish.

**Proved, for a month:**
- A child is present at a time exactly when the attendance has them here then. Recording a note
  never changes who was present, or replaces another note.
- Every child who came that month is included.
- A pair's chances are exactly the observations at which both were present and at least one is
  named. Any other observation leaves their counts unchanged.
- A pair is a tie exactly when there are enough observations to judge it, and it meets the threshold.
  Every tie is found, with its counts for this month and the previous one.
- Two children who are named often enough, and only ever in the same game as each other, are a tie
  at any threshold.
- A child who is named in too few observations is unknown.
- A child has "no ties" exactly when at least one of their pairs can be judged, none is a tie, and
  no unjudged pair reaches the threshold both of its chances and of the times that the child is
  noted.
- Every pair in a group is a tie. Eight different groups are picked for the picture, or all of them
  if there are fewer.
- A tie is called "new" exactly when the previous month shows that it wasn't one, and "perhaps new"
  exactly when that month has some observations, but too few to judge the pair.
- A pair is "no longer a tie" only if it was one, and is now known not to be.
- Among the children included, each one's ties from the previous month that can't be judged now are
  found, and no others.
- Each child gets one wedge, unless they're unknown, and then none. A child with more ties is never
  on a ring farther out, and the outermost ring has just the children with no ties.

**Proved, for an overview:**
- It has just the months of its span that have attendance, oldest first, and each child who came in
  them once.
- For each month that a child came, it has the same number of ties as that month's own report, or is
  unknown as that is. It counts the times that they were alone.
- A child who has left has no remarks if the latest month that judges them shows a tie. For every
  other child, each remark applies exactly as the table above says, with those months, friends and
  counts. Adding months together never costs a child the remark on being alone.
- A child is left off "To watch" only if the latest month that judges them shows a tie. A month in
  which they're away or unknown never clears a month with no ties, and never counts as one.
- "To watch" has each child with a remark once, with the most months without ties first. The chart's
  order begins with that list, and has every child once.

**Only tested:**
- The picture is only tested. The tests read the SVG of generated classes back, by where things are
  drawn, and check each child's name and ring, each line's two children and style, each outline's
  members and badges, and the list of unknown children. They also check that each name fits its disc
  clear of the badges, that no line shows through a label, and that nothing runs off the page. They
  use no browser, and assume Helvetica or Arial.
- The printed report is read back row by row in the same way.
- The overview's words and rows are tested, as is the order of children with equally many months
  without ties. Generated years are compared with each month's printed report, and with a plain
  model.
- The chart is read back and compared with the printed overview. The tests check its rows, shades
  and key, and that no text overlaps or leaves the page, with up to 40 children and 12 months.
- Reading the two files, telling which names are the same child, and refusing each bad line by its
  number are only tested. Reading is compared with a plain model, as are a month's answers. Times
  before 6:00, retyped names and joined lines are each tried in many forms.
- Tests check that a month also includes the children who came only in the previous one, and has
  nobody else and nobody twice. So it's only tested that a friend who was away all month is named.
- They check that the command uses the months and options that it was given, and never saves over an
  input.
- They check that every group is found, that every tie that has ended is listed, and who a child is
  most often with.
- They check that children with more ties are spread over the inner rings, and don't all share one.
- They check that friends sit close together, and that lines go around other children. Both are
  searches, which may miss the best answer.

The indexes and arithmetic that the compiler can't prove safe are **checked at run time**, and so is
the rule that both children of a drawn tie have a seat.

To check all of this, run `stet prove --thorough`, and then `stet test --thorough --scripts`.

## Limits and warnings
### Names
There's no class list, so a misspelling in the attendance shows as an extra child, and so does a
remark such as `2026-11-03 closed`.

In matching and ordering names, ``‘ ’ ʼ ´ ` ′ ＇ ʻ`` count as an apostrophe, `‐ ‑ – — − ‒` as a hyphen,
and `I İ ı` as `i`. So `Işık` and `IŞIK` are one child, but so are `Sıla` and `Sila`, and two such
children need names that differ in another way. Other accents and letters tell names apart, with no
warning if the attendance has both: `Zoe` and `Zoë`, `Νίκος` and `ΝΙΚΟΣ`, or `Ştefan` and `Ștefan`
are two children.

A name in a right-to-left script, such as Hebrew, can make a viewer show its row of a printed table
in the wrong order.

### Times
A time before 6:00 is refused in either file, since it's most likely an afternoon such as `1:30`. So
a real one that early can't be written. From 6:00 on, a slip can't be told: `6:30` is always the
morning, and the evening has to be `18:30`.

A time may have seconds, but times that are seconds apart are separate observations. If an app
stamps each game as it's typed, one look becomes several, so give them all the same time.

### Joining files
End each file with a line ending before you join them, or its last line runs into the next one's
first. To catch that, a name that contains a date such as `2026-11-04` is refused. So is a comment
in which a date and a time follow straight on from anything but a space or `#`, as in
`# done2026-11-02 10:30 Alder`. If that comment is what you meant, put a space before the date.

Any other comment is ignored, so a line that's joined onto a comment can be lost unnoticed if:
- the comment ends with a space or `#`
- it's a line of the attendance, which has no time after its date
- its own date or time is mistyped.

### A child who is seldom written down
Each note on either child is a chance for the pair. So if Wren is noted five times, always with
Alder, and Alder is noted 20 more times while Wren is here, they have 5 of 25, and Wren has no ties.

### The first days of a month
An overview's last month counts however little of it has gone by, so its first few days can clear a
remark that stood for a whole term. To avoid that, give the last full month as `--month`.

### How long it takes
A year of notes on 100 children, with ten looks a day, takes about a second, or two for an overview.
If each of their games has a minute of its own, it takes half a minute, or over a minute for an
overview, and nearly a gigabyte. If most pairs of so large a class are ties, as with a low threshold
or a few very large games, there are millions of groups, and a month's report then takes minutes and
gigabytes.
