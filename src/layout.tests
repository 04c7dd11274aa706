import ./helpers { Game, class_with }

test "more ties are never farther from the center, and discs keep their distance" (
  games: [Game; 14],
) {
  findings = class_with(games)
  layout = Layout(findings, [])
  for a in layout.seats {
    expect a.center.length() + layout.disc < layout.outer_edge(a.ring)
    expect 0.0 < a.start < a.end < tau
    for b in layout.seats {
      if a.child == b.child { continue }
      expect (a.center - b.center).length() >= 2.0 * (layout.disc + margin) - 0.001
      if ties_of(findings, a.child) >= ties_of(findings, b.child) {
        expect a.center.length() <= b.center.length() + 0.001
      }
    }
  }
}

fn ties_of(findings: Sociogram, child: Size) -> Int {
  findings.ties.count(tie => tie.first == child or tie.second == child)
}

test "an isolated child is on the outer ring, and an unknown one is on none" {
  layout = Layout(class_with([Game { first: 0, second: 1 }, Game { first: 2, second: 2 }]), [])
  expect layout.seats.map(seat => (seat.child, seat.ring)).sorted() == [(0, 0), (1, 0), (2, 1)]
}

test "a long name makes the discs larger" {
  expect name_lines("Little Red Fox") == ["Little", "Red Fox"]
  expect fits(smallest_disc, "Ash", 0)
  expect not fits(text_width("Rumpelstiltskin") / 2.0, "Rumpelstiltskin", 0)
  expect Layout(class_with([Game { first: 0, second: 1 }]), []).disc == smallest_disc
}

expect Layout(class_with([]), []).seats.is_empty()
