// Compares the findings, from the text of the two files onward, with a plain reading of the rules.
import random
import ./attendance
import ./helpers
import ./notes
import ./report
import ./sociogram { Sociogram }
import ./ties { Criteria }

type Spot = away | gone_home | unnoticed | sandpit | stream

// Where each child is at the day's one observation.
type Day = [Spot; 4]
type Threshold = Int where 1 <= it <= 100
type Minimum = Int where 1 <= it <= 3

const names: List<Text> = ["Ash", "Birch", "Clover", "Dove"]

// A fifth child, who is outside the comparison, keeps any line from being empty.
fn write_month(month: Str, days: [Day], edit register: Text, edit jottings: Text) {
  for index, day in days {
    today = "{month}-{(index + 1).zero_pad(2)}"
    register.add("{today} Zed\n")
    jottings.add("{today} 13:00 Zed\n")
    for child, spot in day {
      if spot == :gone_home {
        register.add("{today} {names[child]} (until 12:00)\n")
      } else if spot != :away {
        register.add("{today} {names[child]}\n")
      }
    }

    for place in [Spot.sandpit, Spot.stream] {
      there = [0, 1, 2, 3].filter(child => day[child] == place).map(child => names[child])
      if not there.is_empty() { jottings.add("{today} 13:00 {there.join(", ")}\n") }
    }
  }
}

fn is_here(spot: Spot) -> Bool { spot is not :away | :gone_home }
fn is_seen(spot: Spot) -> Bool { spot is :sandpit | :stream }
fn noted(days: [Day], a: Int) -> Int { days.count(day => is_seen(day[a])) }

fn chances(days: [Day], a: Int, b: Int) -> Int {
  days.count(day => is_here(day[a]) and is_here(day[b]) and (is_seen(day[a]) or is_seen(day[b])))
}

fn shared(days: [Day], a: Int, b: Int) -> Int {
  days.count(day => is_seen(day[a]) and day[a] == day[b])
}

// Returns none if there's too little to go on.
fn is_tie(days: [Day], a: Int, b: Int, threshold: Int, minimum: Int) -> Bool? {
  if [noted(days, a), noted(days, b), chances(days, a, b)].any(n => n < minimum) { return none }
  shared(days, a, b) * 100 >= threshold * chances(days, a, b)
}

fn findings_from(october: [Day], november: [Day], criteria: Criteria) -> Sociogram {
  var register_text = "", notes_text = ""
  write_month("2026-11", november, edit register_text, edit notes_text)
  write_month("2026-10", october, edit register_text, edit notes_text)
  observations = notes.parse(notes_text, attendance.parse(register_text))
  helpers.november(observations, names, criteria)
}

test "the findings match a plain reading of the rules" (
  october: [Day; 8],
  november: [Day; 8],
  threshold: Threshold,
  minimum: Minimum,
) {
  findings = findings_from(october, november, Criteria { threshold, minimum })

  var expected = List<Text>(), faded = List<Text>(), tie_counts = [0; 4]
  for a in 0..4 {
    for b in a + 1..4 {
      if is_tie(october, a, b, threshold, minimum) == true
          and is_tie(november, a, b, threshold, minimum) == false {
        faded.push("{a}-{b} {shared(october, a, b)} to {shared(november, a, b)}")
      }

      if is_tie(november, a, b, threshold, minimum) != true { continue }
      change = match is_tie(october, a, b, threshold, minimum) {
        some(true) => "kept"
        some(false) => "new"
        none => "perhaps_new"
      }

      expected.push("{a}-{b} {shared(november, a, b)}/{chances(november, a, b)} {change}")
      tie_counts[a] += 1
      tie_counts[b] += 1
    }
  }

  expect findings.ties.map(tie => {
    "{tie.first}-{tie.second} {tie.tally.together}/{tie.tally.chances} {tie.change.name}"
  }) == expected

  expect findings.faded.map(pair => {
    "{pair.first}-{pair.second} {pair.previous.together} to {pair.tally.together}"
  }) == faded

  // With four children, either all of them are a group, or some of the threes are.
  candidates: List<List<Size>> = [[0, 1, 2, 3], [0, 1, 2], [0, 1, 3], [0, 2, 3], [1, 2, 3]]
  groups = candidates.filter(members => {
    members.all(a => members.all(b => a == b or is_tie(november, a, b, threshold, minimum) == true))
  })

  expect findings.groups == if groups.has([0, 1, 2, 3]) { groups[..1] } else { groups[..] }

  for a, child in findings.children {
    others = [0, 1, 2, 3].filter(b => b != a and chances(november, a, b) > 0)
    is_isolated = others.any(b => is_tie(november, a, b, threshold, minimum) == false)
      and others.all(b => match is_tie(november, a, b, threshold, minimum) {
        some(is_tied) => not is_tied
        none => [chances(november, a, b), noted(november, a)].any(
          whole => shared(november, a, b) * 100 < threshold * whole
        )
      })

    expect child.times_noted == noted(november, a)
    expect child.times_present == november.count(day => is_here(day[a]))

    playmates = others.filter(b => shared(november, a, b) > 0)
    most = playmates.map(b => shared(november, a, b)).max()
    closest =
      playmates.filter(b => shared(november, a, b) == most).min_by(b => chances(november, a, b))
    expect child.closest?.name == closest.map(b => names[b])
    match child.standing {
      :tied(count) => { expect count == tie_counts[a] }
      :isolated => { expect is_isolated }
      :unknown(_) => { expect tie_counts[a] == 0 and not is_isolated }
    }
  }
}

// November is short, so that it often has too little on a pair whom October shows to be a tie.
test "an isolated child's row names just those of last month's ties that can't be judged" {
  var rng = random.new(each(0..400))
  (october, november) = (draw_days(edit rng, 16), draw_days(edit rng, 6))
  (threshold, minimum) = (rng.between(1, 50), rng.between(1, 3))
  findings = findings_from(october, november, Criteria { threshold, minimum })

  var expected = List<Text>()
  for a, child in findings.children {
    friends = [0, 1, 2, 3]
      .filter(b => b != a and is_tie(october, a, b, threshold, minimum) == true)
      .filter(b => is_tie(november, a, b, threshold, minimum) is none)
      .map(b => names[b])
    if child.standing != :isolated or friends.is_empty() { continue }
    noun = if friends.size == 1 { "tie" } else { "ties" }
    expected.push("{child.name}; October's {noun} with {friends.join(", ")} can't be judged")
  }

  remarks = report.write(findings).lines().filter_map(line => {
    (row, remark) = line.cut(';')
    "{try row.words().first()};{try remark}"
  })

  expect remarks == expected
}

fn draw_days(edit rng: random.Rng, count: Size) -> List<Day> {
  List.filled_by(count, _ => {
    var day = [Spot.away; 4]
    for edit spot in day { spot = Spot.all[rng.below(Spot.all.size)] }
    day
  })
}
