// Makes up several months of attendance and notes, for the tests of the overview.
import random { Rng }
import time
import ./attendance
import ./concerns { Concerns }
import ./helpers { year_month }
import ./notes
import ./overview { Overview }
import ./ties { Criteria }

// The years with seeds below this are tried in every run, and have every kind of remark.
pub const usual_count = 200

pub data Look { here: List<Text>, games: List<List<Text>> }
pub data MonthOfPlay { month: time.YearMonth, came: List<Text>, looks: List<Look> }

// `months` are oldest first, and have gaps. Some may be outside the span from `since` to `last`.
pub data Year {
  months: List<MonthOfPlay>,
  since: time.YearMonth,
  last: time.YearMonth,
  criteria: Criteria,
}

const names: List<Text> = [
  "Alder", "ash", "Birch", "Clover", "Little Red Fox", "O'Oak", "<b>&co", "Zoé", "小松",
]

pub fn from_seed(seed: Int) -> Year {
  var rng = random.new(seed)
  roster = rng.sample(names, rng.between(1, names.size))
  calendar = year_month("2026-08").through(year_month("2027-05"))
  chosen = rng.sample(calendar, rng.between(1, 8)).sorted()
  last = chosen[max(rng.below(chosen.size), rng.below(chosen.size))]
  Year {
    months: chosen.map(month => make_up_month(edit rng, month, roster)),
    since: min(last, calendar[rng.below(4)]),
    last,
    criteria: Criteria { threshold: rng.between(10, 60), minimum: rng.between(1, 4) },
  }
}

// Each month, some of the children stay away, and others are seldom noted or keep to themselves.
pub fn make_up_month(edit rng: Rng, month: time.YearMonth, roster: [Text]) -> MonthOfPlay {
  came = roster.filter(child => child == roster[0] or rng.chance(0.8))
  overlooked = came.filter(_ => rng.chance(0.2))
  shy = came.filter(_ => rng.chance(0.3))
  looks = List.filled_by(rng.between(0, 8), _ => {
    here = came.filter(_ => rng.chance(0.8))
    var games = Map<Int, List<Text>>()
    for at, child in here {
      if rng.chance(if overlooked.has(child) { 0.8 } else { 0.1 }) { continue }
      place = if shy.has(child) and rng.chance(0.9) { -1 - at } else { rng.below(3) }
      games.get_or_insert(place, []).push(child)
    }

    Look { here, games: games.values() }
  })

  MonthOfPlay { month, came, looks: looks.filter(look => not look.games.is_empty()) }
}

// Each look has a day of its own. Everyone who came is also here on the 28th, which has no notes.
pub fn Year.files(self) -> (Text, Text) {
  var register = "", jotted = ""
  for each in reverse @months {
    register.add("{each.month}-28 {each.came.join(", ")}\n")
    for at, look in each.looks {
      day = "{each.month}-{(at + 1).zero_pad(2)}"
      register.add("{day} {look.here.join(", ")}\n")
      for game in look.games { jotted.add("{day} 9:30 {game.join(", ")}\n") }
    }
  }

  (register, jotted)
}

pub fn Year.overview(self) -> Overview {
  (register_text, notes_text) = @files()
  register = attendance.parse(register_text)
  months = register.months_from(@since, @last)
  Overview(notes.parse(notes_text, register), register, months, @criteria)
}

test "the usual years have every kind of remark" {
  spans = List.filled_by(usual_count, seed => from_seed(seed).overview())
  children = spans.flat_map(span => span.children)
  found = children.map(child => child.concerns)
  expect found.any(each => each.is_empty()) and found.any(each => each.is_never_judged)
  expect found.any(each => each.without_ties.size > 2 and each.last_tied is none)
  expect found.any(each => each.without_ties.is_empty() and each.often_alone is not none)
  expect found.any(each => each.often_alone is some(total) and total.months.size > 2)
  expect found.any(each => each.seldom_noted is not none and each.last_here is not none)
  expect children.any(child => child.last_friends.size == 1)
  expect children.any(child => child.last_friends.size > 1)
  expect children.any(child => child.records.any(each => each.standing == :unknown(:few_chances)))
}

test "they have children who have left, both on the list to watch and taken off it" {
  var kept = List<Concerns>(), taken_off = 0
  for seed in 0..usual_count {
    span = from_seed(seed).overview()
    for child in span.children {
      last =
        child.records.find_last_where(each => each.standing is not none) else panic("they came")
      if last + 2 >= span.months.size { continue }
      if not child.concerns.is_empty() {
        kept.push(child.concerns)
      } else if not Concerns(child.records[..last + 1], span.criteria.minimum).is_empty() {
        taken_off += 1
      }
    }
  }

  expect taken_off > 0
  expect kept.any(each => each.is_never_judged) and kept.any(each => each.last_tied is not none)
}
