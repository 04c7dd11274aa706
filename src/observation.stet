// What a teacher saw in one look around, and what can be counted from many such looks.
import time
import ./calendar

// What the notes say of a child who was present. Children who were playing together have the same
// number, and a child who was playing alone has a number that nobody else has.
pub type Activity = not_noted | playing(Int)

// `present` has no entry for a child who was away, so such a child can't be playing.
pub data Observation { date: time.Date, present: Map<Text, Activity> }

// How often two children played together, out of the chances that they had.
pub data Tally { together: Size, chances: Size } where together <= chances

pub fn Observation.is_noted(self, child: Str) -> Bool { @present.get(child) is some(:playing(_)) }

pub fn in_month(all: [Observation], month: time.YearMonth) -> List<Observation> {
  claim result
    == all.filter(each => each.date.year == month.year and each.date.month == month.month)

  all.filter(each => each.date.year_month() == month)
}

pub fn in_month_before(all: [Observation], month: time.YearMonth) -> List<Observation> {
  claim result == all.filter(
    each => each.date.year * 12 + each.date.month == month.year * 12 + month.month - 1
  )

  before = calendar.month_before(month) else return []
  in_month(all, before)
}

pub fn times_present(observations: [Observation], child: Str) -> Size {
  observations.count(each => each.present.has(child))
}

pub fn times_noted(observations: [Observation], child: Str) -> Size {
  claim result == observations.count(each => each.present.get(child) is some(:playing(_)))

  observations.count(each => each.is_noted(child))
}

// A child is alone in a game of one. One who was present but not noted isn't known to be.
pub fn times_alone(observations: [Observation], child: Str) -> Size {
  claim result == observations.count(each => {
    each.present.get(child) is some(:playing(game)) and every other, activity in each.present {
      if activity == :playing(game) { other == child }
    }
  })

  claim result <= times_noted(observations, child)

  observations.count(each => each.is_alone(child))
}

fn Observation.is_alone(self, child: Str) -> Bool {
  some(:playing(game)) = @present.get(child) else return false
  @present.all((other, activity) => other == child or activity != :playing(game))
}

pub fn tally(observations: [Observation], first: Str, second: Str) -> Tally {
  claim result.chances == observations.count(each => {
    each.present.get(first) is some(activity)
      and each.present.get(second) is some(other_activity)
      and (activity is :playing(_) or other_activity is :playing(_))
  })

  claim result.together == observations.count(each => {
    each.present.get(first) is some(:playing(game))
      and each.present.get(second) is some(:playing(other_game))
      and game == other_game
  })

  var together = 0, chances = 0
  for each in observations {
    activity = each.present.get(first) else continue
    other_activity = each.present.get(second) else continue

    // A teacher may jot down just one game, so a note that names neither says nothing about them.
    if activity == :not_noted and other_activity == :not_noted { continue }

    chances += 1
    if activity == other_activity { together += 1 }
  }

  Tally { together, chances }
}

// Whatever happens while one of two children is away, it makes no difference to their tally.
pub proof fn absence_costs_nothing(
  earlier: [Observation],
  missed: Observation,
  later: [Observation],
  first: Str,
  second: Str,
) {
  require not missed.present.has(first) or not missed.present.has(second)
  require earlier.size + later.size < 1 << 48  // No list in memory is longer.
  claim tally(earlier + [missed] + later, first, second) == tally(earlier + later, first, second)
}

// Nor does a note that's only about other children.
pub proof fn notes_on_others_cost_nothing(
  earlier: [Observation],
  other: Observation,
  later: [Observation],
  first: Str,
  second: Str,
) {
  require other.present.get(first) is not some(:playing(_))
  require other.present.get(second) is not some(:playing(_))
  require earlier.size + later.size < 1 << 48
  claim tally(earlier + [other] + later, first, second) == tally(earlier + later, first, second)
}

// Rounds down, so that a pair just under the threshold isn't shown as having reached it.
pub fn Tally.percent(self) -> Int {
  require @chances > 0

  @together * 100 / @chances
}
