// Gathers what several months show of each child.
import time
import ./attendance { Attendance }
import ./observation { Observation, times_alone, times_noted }
import ./sociogram { in_month }
import ./standing { Standing }
import ./ties { Criteria }

// What one month shows of one child.
pub data Record {
  month: time.YearMonth,
  standing: Standing?,  // This is none if they didn't come.
  times_noted: Size,
  times_alone: Size,
}

// `records` has one for each of the overview's months.
pub data History { name: Text, records: List<Record> }

pub data Overview { months: List<time.YearMonth>, criteria: Criteria, children: List<History> }

pub fn Overview.new(
  all: [Observation],
  register: Attendance,
  months: [time.YearMonth],
  criteria: Criteria,
) -> Overview {
  names = register.roster(months)
  columns = months.map(month => records_for(all, register, month, names, criteria))
  children = List.filled_by(names.size, at => History {
    name: names[at],
    records: columns.map(column => column[at]),
  })

  Overview { months, criteria, children }
}

// This doesn't make the month's Sociogram, whose search for groups can take minutes.
fn records_for(
  all: [Observation],
  register: Attendance,
  month: time.YearMonth,
  names: [Text],
  criteria: Criteria,
) -> List<Record> {
  seen = in_month(all, month)
  came = register.roster([month])
  roster = register.report_roster(month)
  names.map(name => Record {
    month,
    standing: if came.has(name) {
      some(standing.assess(seen, name, roster, criteria))
    } else {
      none
    },
    times_noted: times_noted(seen, name),
    times_alone: times_alone(seen, name),
  })
}
