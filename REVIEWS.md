# Reviews

## 2027-01-09, at 730d295
Two bugs, both in telling which names are the same child. I found none in the counts, the groups,
the overview or the pictures.

### What I tried
- 1,600 random classes of up to 26 children and 7 months, with absences, half days, months skipped
  and various options, against a model that I wrote apart from the project's tests. The counts, ties,
  groups, overview tables and "To watch" all matched. In each picture, the outlines took in just their
  members, more ties were never farther out, and no line passed behind a third child.
- 35 pairs of odd names, and rings and a chart in Chromium with markup, emoji and several scripts.
- Files that are empty, doubled, joined or piped, the program's own output as input, `--svg` through
  links to an input, a full disk, the years 0 and 9999, and the largest minimum.
- Up to 100 children, and a year of notes, for time and memory.

### Bugs
**1. An apostrophe typed as ´ or \` splits a child in two, with no warning.** With this attendance:

    2026-11-02 D'Arcy, Oak, Elm, Ash
    2026-11-03 D´Arcy, Oak, Elm, Ash

and these notes, and no options:

    2026-11-02 9:00 D'Arcy, Oak / Elm, Ash
    2026-11-02 10:00 D'Arcy, Oak / Elm, Ash
    2026-11-02 11:00 D'Arcy, Oak / Elm, Ash
    2026-11-03 9:00 D´Arcy, Oak / Elm, Ash
    2026-11-03 10:00 D´Arcy, Oak / Elm, Ash
    2026-11-03 11:00 D´Arcy, Oak / Elm, Ash

- Right: four children, and the tie `D'Arcy and Oak  6 of 6`, as it gives with ’ in place of ´.
  NOTES.md says that two names are one child if they differ only in how an apostrophe or a hyphen was
  typed, and ´ is a common way to type one on German and Nordic keyboards.
- Seen: it exits with 0 and lists five children. `D'Arcy`, `D´Arcy` and Oak are all unknown, and the
  tie is missing. If only the notes have the ´, they're refused: `nobody in the attendance is called
  D´Arcy`.
- A child is split in the same way by \`, ′ (U+2032), ＇ (U+FF07) or ʻ (U+02BB) for an apostrophe, and
  by — (U+2014), − (U+2212) or ‒ (U+2012) for a hyphen.

**2. Case matters in a Turkish name.** With this attendance:

    2026-11-02 Oak, Işık
    2026-11-03 Oak, IŞIK

and these notes, and `--min-observations 1`:

    2026-11-02 9:30 Oak, Işık
    2026-11-03 9:30 Oak, IŞIK

- Right: two children. `IŞIK` is `Işık` in capitals, and README.md says that case doesn't matter.
- Seen: it exits with 0 and lists three. `İpek` and `ipek` are split too, as are `Irmak` and `ırmak`,
  and the Greek `Νίκος` and `ΝΙΚΟΣ`, whose capitals drop the accent. If only the notes have `IŞIK`,
  they're refused.

### For the owner to decide
These follow README.md or NOTES.md, so I don't count them as bugs, but each could hurt a user.

1. **One game with a visitor can keep a child with no ties off "To watch".** Moss has a tie in
   September. In October and November, Moss is noted 24 times a month, once alone and otherwise with
   one of six children in turn, and is listed with `no ties in 2026-10, 2026-11`. Now let a guest come
   for just that day, which has two looks, and join Moss in that one game. Moss becomes `?` in both
   months, and is off the list. Should a pair with two chances outweigh 24 observations?
2. **An afternoon written as `1:30` is read as the night, with no warning.** Fern is here `(until
   12:00)` for five days, and is with Alder at each 9:30 look. Alder is with Birch at `1:00`, `1:30`,
   `2:00` and `2:30`. Fern is counted as present for those, and has "No ties", with `5 of 25` in place
   of 5 of 5. README.md asks for a 24-hour clock. Should a time in the night be refused?
3. **A child who is seldom written down can have "No ties", though always noted with one friend.**
   Wren is noted five times, each with Alder. Alder is noted 20 more times, with no word of Wren. The
   report says `most often with Alder, 5 of 25`. That's rule 1, but it's the quiet child that it hits.
4. **Children who have left still stay on "To watch"** if they had no ties or were never judged, as
   NOTES.md's open question says. That includes a guest who came for one day in September: `never
   judged; noted 0 of 5 in 2026-09; last here in 2026-09`. The ticket asks for them all to come off.
5. **Joining files can lose a note.** If the first ends in a comment with no line ending, `cat` puts
   the second's first note inside that comment, and it's dropped with no warning. That's so even if
   the second file begins with a byte-order mark.
6. **Anything in the attendance is a child.** `2026-11-03 closed` adds a child called "closed", and
   `Fern until 12` one beside Fern. `MaryAnn` isn't `Mary Ann`, though NOTES.md might be read to say
   so. A name pasted with an invisible direction mark (U+200E) is refused by its line, and not matched.
7. **A very large class can take minutes at the default threshold too.** With children spread at
   random over three large games, and 40 looks a month, a month's report and picture take 2 s for 60
   children, and 18 s and 2 GB for 80, with 2.5 million groups. For 100, I stopped it at 130 s and
   6 GB. A year of 100 children with a minute for each game takes 37 s, or 120 s for an overview. With
   25 children, it takes a second at most.

## 2027-01-09, at 2bdc33d
I found no new bug. The code hasn't changed since the review above, so its two bugs are still open.
I looked where it didn't.

### What I tried
- 2,000 random classes against a model of my own, for what the review above doesn't list: new, perhaps
  new and ended ties, each line's style, last month's ties that can't be judged, and "Most often
  with". They had two stays in a day, notes at the very minute of arriving or leaving, a new year and
  a skipped month. All matched, and shuffling the lines changed neither the report nor the picture.
- 1,520 pictures of ties that I chose, such as chains, circles, stars, trees and overlapping groups,
  with up to 70 children and long names. Every chain and circle sat in neighboring wedges, no line
  left the rings or passed behind a third child, and each outline had just its members. In 800 more,
  no line was hidden along another from the same child, and no outline under another.
- 3,000 damaged copies of the sample, and 800 that were cut short. None panicked. Control characters
  in a name are refused, and noncharacters leave the SVG well formed.
- Options in any order or repeated, odd paths for `--svg`, eight runs saving one picture at once, and
  a save that fails midway, which leaves the old picture whole.
- Time: an overview of ten years takes 1 s with 30 children, and one of five years 6 s with 100. A
  month's report and picture take 12 s for 200 children in small games.

### For the owner to decide
None of these breaks a rule, as I read them, but each could hurt a user.

1. **A child who comes seldom can be alone at every look for months, and never be on "To watch".**
   Wren has ties in September. From October to January, Wren comes on four days a month, with one
   look a day, and is noted alone each time. With `--since 2026-09` there's no list at all, though the
   tables have `?` and `4 of 4` for each of those months. Every remark needs the minimum within one
   month. Should 16 of 16 over four months count?
2. **The first days of a month can clear a whole term's remarks.** Moss is listed with `no ties in
   2026-09, 2026-10, 2026-11; alone 20 of 20 in 2026-11`. Add five looks from the first three days of
   December, with Moss in Alder and Birch's game at three and alone at two. Moss is off the list. The
   last month defaults to the latest in the notes, and the overview doesn't say how few observations
   it has so far.
3. **A Hebrew name scrambles its rows of the printed tables,** in a viewer that handles right-to-left
   text. The overview's row `נועה  1  0`, opened in Chromium, shows `0` under Name, `1` under the first
   month and the name under the second. The characters are in the right order, and the chart is right.
4. **More spellings of one name make two children, with no warning,** when the attendance has both:
   `Ştefan` and `Ștefan`, as older and newer Romanian keyboards type it, the Vietnamese `Hoà` and
   `Hòa`, and half-width or full-width letters, as in `ﾊﾅ` and `ハナ`. NOTES.md's "how an accent was
   typed" might be read to cover the first two, so settle them along with the two bugs above.
5. **A time may have seconds, which README.md doesn't say.** `9:30:00` and `9:30:20` are two
   observations. So if an app stamps each game as it's typed, one look becomes several, and children
   who are apart use two of their chances.
