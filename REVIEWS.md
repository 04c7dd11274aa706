# Reviews

## 2027-01-09, at 730d295
Two bugs, both in telling which names are the same child. I found none in the counts, the groups,
the overview or the pictures.

### What I tried
- 1,600 random classes of up to 26 children and 7 months, with absences, half days, months skipped
  and various options, against a model that I wrote apart from the project's tests. The counts, ties,
  groups, overview tables and "To watch" all matched. In each picture, the outlines took in just their
  members, more ties were never farther out, and no line passed behind a third child.
- 35 pairs of odd names, and rings and a chart in Chromium with markup, emoji and several scripts.
- Files that are empty, doubled, joined or piped, the program's own output as input, `--svg` through
  links to an input, a full disk, the years 0 and 9999, and the largest minimum.
- Up to 100 children, and a year of notes, for time and memory.

### Bugs
**1. An apostrophe typed as ´ or \` splits a child in two, with no warning.** With this attendance:

    2026-11-02 D'Arcy, Oak, Elm, Ash
    2026-11-03 D´Arcy, Oak, Elm, Ash

and these notes, and no options:

    2026-11-02 9:00 D'Arcy, Oak / Elm, Ash
    2026-11-02 10:00 D'Arcy, Oak / Elm, Ash
    2026-11-02 11:00 D'Arcy, Oak / Elm, Ash
    2026-11-03 9:00 D´Arcy, Oak / Elm, Ash
    2026-11-03 10:00 D´Arcy, Oak / Elm, Ash
    2026-11-03 11:00 D´Arcy, Oak / Elm, Ash

- Right: four children, and the tie `D'Arcy and Oak  6 of 6`, as it gives with ’ in place of ´.
  NOTES.md says that two names are one child if they differ only in how an apostrophe or a hyphen was
  typed, and ´ is a common way to type one on German and Nordic keyboards.
- Seen: it exits with 0 and lists five children. `D'Arcy`, `D´Arcy` and Oak are all unknown, and the
  tie is missing. If only the notes have the ´, they're refused: `nobody in the attendance is called
  D´Arcy`.
- A child is split in the same way by \`, ′ (U+2032), ＇ (U+FF07) or ʻ (U+02BB) for an apostrophe, and
  by — (U+2014), − (U+2212) or ‒ (U+2012) for a hyphen.

**2. Case matters in a Turkish name.** With this attendance:

    2026-11-02 Oak, Işık
    2026-11-03 Oak, IŞIK

and these notes, and `--min-observations 1`:

    2026-11-02 9:30 Oak, Işık
    2026-11-03 9:30 Oak, IŞIK

- Right: two children. `IŞIK` is `Işık` in capitals, and README.md says that case doesn't matter.
- Seen: it exits with 0 and lists three. `İpek` and `ipek` are split too, as are `Irmak` and `ırmak`,
  and the Greek `Νίκος` and `ΝΙΚΟΣ`, whose capitals drop the accent. If only the notes have `IŞIK`,
  they're refused.

### For the owner to decide
These follow README.md or NOTES.md, so I don't count them as bugs, but each could hurt a user.

1. **One game with a visitor can keep a child with no ties off "To watch".** Moss has a tie in
   September. In October and November, Moss is noted 24 times a month, once alone and otherwise with
   one of six children in turn, and is listed with `no ties in 2026-10, 2026-11`. Now let a guest come
   for just that day, which has two looks, and join Moss in that one game. Moss becomes `?` in both
   months, and is off the list. Should a pair with two chances outweigh 24 observations?
2. **An afternoon written as `1:30` is read as the night, with no warning.** Fern is here `(until
   12:00)` for five days, and is with Alder at each 9:30 look. Alder is with Birch at `1:00`, `1:30`,
   `2:00` and `2:30`. Fern is counted as present for those, and has "No ties", with `5 of 25` in place
   of 5 of 5. README.md asks for a 24-hour clock. Should a time in the night be refused?
3. **A child who is seldom written down can have "No ties", though always noted with one friend.**
   Wren is noted five times, each with Alder. Alder is noted 20 more times, with no word of Wren. The
   report says `most often with Alder, 5 of 25`. That's rule 1, but it's the quiet child that it hits.
4. **Children who have left still stay on "To watch"** if they had no ties or were never judged, as
   NOTES.md's open question says. That includes a guest who came for one day in September: `never
   judged; noted 0 of 5 in 2026-09; last here in 2026-09`. The ticket asks for them all to come off.
5. **Joining files can lose a note.** If the first ends in a comment with no line ending, `cat` puts
   the second's first note inside that comment, and it's dropped with no warning. That's so even if
   the second file begins with a byte-order mark.
6. **Anything in the attendance is a child.** `2026-11-03 closed` adds a child called "closed", and
   `Fern until 12` one beside Fern. `MaryAnn` isn't `Mary Ann`, though NOTES.md might be read to say
   so. A name pasted with an invisible direction mark (U+200E) is refused by its line, and not matched.
7. **A very large class can take minutes at the default threshold too.** With children spread at
   random over three large games, and 40 looks a month, a month's report and picture take 2 s for 60
   children, and 18 s and 2 GB for 80, with 2.5 million groups. For 100, I stopped it at 130 s and
   6 GB. A year of 100 children with a minute for each game takes 37 s, or 120 s for an overview. With
   25 children, it takes a second at most.
