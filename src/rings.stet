// Decides which ring a child is on. Ring 0 is the innermost, and the last is for having no ties.

// More rings than this would leave most of them empty in a kindergarten class.
const most_rings_with_ties = 4

// Each ring but the last covers `step` different numbers of ties.
pub data Rings { step: Size, last: Size } where step >= 1

pub fn Rings.new(most_ties: Size) -> Rings {
  claim result.last * result.step >= most_ties

  step = max(most_ties.ceil_div(most_rings_with_ties), 1)
  Rings { step, last: most_ties.ceil_div(step) }
}

pub fn Rings.ring_for(self, tie_count: Size) -> Int { @last - tie_count.ceil_div(@step) }

pub proof fn more_ties_are_never_farther_out(rings: Rings, fewer: Size, more: Size) {
  require fewer <= more
  claim rings.ring_for(more) <= rings.ring_for(fewer)
}

pub proof fn only_no_ties_is_outermost(rings: Rings, tie_count: Size) {
  claim (rings.ring_for(tie_count) == rings.last) == (tie_count == 0)
}

pub fn Rings.label(self, ring: Size) -> Text {
  if ring == @last { return "no ties" }
  most = (@last - ring) * @step
  if @step == 1 { most.with_noun("tie", "ties") } else { "{most - @step + 1}–{most} ties" }
}

test "a child's ring is labeled with their number of ties" {
  rings = Rings(5)
  expect [0, 1, 2, 3, 4, 5].map(count => rings.label(rings.ring_for(count)))
    == ["no ties", "1–2 ties", "1–2 ties", "3–4 ties", "3–4 ties", "5–6 ties"]
  expect Rings(4).label(3) == "1 tie" and Rings(4).ring_for(4) == 0
  expect Rings(0).label(0) == "no ties"
}
