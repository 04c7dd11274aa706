# Notes

## Open questions
The spec is a short brief. These readings were chosen without asking the owner.

- **What are a child's observations?** The ones that name the child, in company or alone. A child
  who was here all month but whom nobody wrote down is unknown, and not isolated, since the notes
  say nothing about them. Counting every observation made while they were here would turn a gap in
  the teachers' attention into a finding about the child.
- **How few is too few, and which threshold?** The brief gives no numbers. Both are options, which
  start at 5 observations and 25%. The same 5 applies to a pair's chances, so that one game on the
  one morning that two children shared isn't a 100% tie.
- **Is a tie new if last month says too little about the pair,** as when a child has just joined?
  It's shown as "perhaps new", apart from the ties that are known to be new.

## Rules that must always hold
1. Being away never counts against a friendship. A pair's chances are exactly the observations at
   which both children were present.
2. A child with too few observations is marked as unknown, never as isolated.
3. A group is outlined only when every pair in it meets the chosen threshold, and an outline never
   takes in a child who isn't in the group.
4. A tie is called new only if the previous month had enough observations to show that it wasn't
   one then.
5. A child with more ties is never farther from the center than a child with fewer.
6. Nobody is left out. Every child who came that month appears once in the report, and once in the
   picture.
7. A note is never silently dropped or guessed at. One that can't be read, or that disagrees with
   the attendance, is refused with its line number.
