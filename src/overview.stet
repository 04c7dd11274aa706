// Gathers what several months show of each child.
import time
import ./attendance { Attendance }
import ./concerns { Concerns }
import ./observation { Observation, times_alone, times_noted, times_present }
import ./sociogram { in_month }
import ./standing { Standing }
import ./ties { Criteria, judge }

// What one month shows of one child.
pub data Record {
  month: time.YearMonth,
  standing: Standing?,  // This is none if they didn't come.
  times_present: Size,
  times_noted: Size,
  times_alone: Size,
}

pub data History {
  name: Text,
  records: List<Record>,  // There's one for each of the overview's months.
  concerns: Concerns,
  last_friends: List<Text>,  // Their ties in the concerns' `last_tied` month.
}

pub data Overview { months: List<time.YearMonth>, criteria: Criteria, children: List<History> }

pub fn Overview.new(
  all: [Observation],
  register: Attendance,
  months: [time.YearMonth],
  criteria: Criteria,
) -> Overview {
  names = register.roster(months)
  columns = months.map(month => records_for(all, register, month, names, criteria))
  children = List.filled_by(names.size, at => {
    history_of(all, names[at], columns.map(column => column[at]), names, criteria)
  })

  Overview { months, criteria, children }
}

// Those with the most months without ties come first.
pub fn Overview.to_watch(self) -> List<History> {
  @children
    .filter(child => not child.concerns.is_empty())
    .sorted_by(child => -child.concerns.without_ties.size)
}

pub fn Overview.watched_first(self) -> List<History> {
  @to_watch() + @children.filter(child => child.concerns.is_empty())
}

fn history_of(
  all: [Observation],
  name: Str,
  records: [Record],
  names: [Text],
  criteria: Criteria,
) -> History {
  concerns = Concerns(records, criteria.minimum)
  last_friends = concerns.last_tied.map(month => {
    seen = in_month(all, month)
    names.filter(other => judge(seen, name, other, criteria) == :tie)
  })

  History { name, records, concerns, last_friends: last_friends else [] }
}

// This doesn't make the month's Sociogram, whose search for groups can take minutes.
fn records_for(
  all: [Observation],
  register: Attendance,
  month: time.YearMonth,
  names: [Text],
  criteria: Criteria,
) -> List<Record> {
  seen = in_month(all, month)
  came = register.roster([month])
  roster = register.report_roster(month)
  names.map(name => Record {
    month,
    standing: if came.has(name) {
      some(standing.assess(seen, name, roster, criteria))
    } else {
      none
    },
    times_present: times_present(seen, name),
    times_noted: times_noted(seen, name),
    times_alone: times_alone(seen, name),
  })
}
