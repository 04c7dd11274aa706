// Gathers what several months show of each child.
import time
import ./attendance { Attendance }
import ./concerns { Concerns }
import ./observation { Observation, in_month, times_alone, times_noted, times_present }
import ./record { Record }
import ./sociogram { Sociogram }
import ./standing
import ./ties { Criteria, judge }

pub data History {
  name: Text,
  records: List<Record>,  // There's one for each of the overview's months.
  concerns: Concerns,
  last_friends: List<Text>,  // Their ties in the concerns' `last_tied` month.
}

pub data Overview { months: List<time.YearMonth>, criteria: Criteria, children: List<History> }

spec fn is_true_record(
  record: Record,
  all: [Observation],
  register: Attendance,
  month: time.YearMonth,
  name: Str,
  criteria: Criteria,
) -> Bool {
  record.month == month
    and record.times_present == times_present(in_month(all, month), name)
    and record.times_noted == times_noted(in_month(all, month), name)
    and record.times_alone == times_alone(in_month(all, month), name)
    and (record.standing is none) == not register.roster([month]).has(name)
    and if record.standing is some(found) {
      found == standing.assess(in_month(all, month), name, register.report_roster(month), criteria)
    }
}

pub fn Overview.new(
  all: [Observation],
  register: Attendance,
  months: [time.YearMonth],
  criteria: Criteria,
) -> Overview {
  claim result.months == months and result.criteria == criteria
  claim result.children.map(child => child.name) == register.roster(months)
  claim every child in result.children {
    child.records.size == months.size and every at, month in months {
      is_true_record(child.records[at], all, register, month, child.name, criteria)
    }
  }

  claim every child in result.children {
    child.concerns == Concerns(child.records, criteria.minimum)
  }

  claim every child in result.children {
    if child.concerns.last_tied is some(month) {
      child.last_friends == register.roster(months)
        .filter(other => judge(in_month(all, month), child.name, other, criteria) == :tie)
    }
  }

  names = register.roster(months)
  columns = months.map(month => records_for(all, register, month, names, criteria))
  children = List.filled_by(names.size, at => {
    history_of(all, names[at], columns.map(column => column[at]), names, criteria)
  })

  Overview { months, criteria, children }
}

// Those with the most months without ties come first.
pub fn Overview.to_watch(self) -> List<History> {
  claim every child: History {
    result.count_of(child) == if child.concerns.is_empty() { 0 } else { @children.count_of(child) }
  }

  claim every at in 1..result.size {
    result[at - 1].concerns.without_ties.size >= result[at].concerns.without_ties.size
  }

  @children
    .filter(child => not child.concerns.is_empty())
    .sorted_by(child => -child.concerns.without_ties.size)
}

pub fn Overview.watched_first(self) -> List<History> {
  claim result.starts_with(@to_watch())
  claim every child: History { result.count_of(child) == @children.count_of(child) }

  @to_watch() + @children.filter(child => child.concerns.is_empty())
}

fn history_of(
  all: [Observation],
  name: Str,
  records: [Record],
  names: [Text],
  criteria: Criteria,
) -> History {
  concerns = Concerns(records, criteria.minimum)
  last_friends = concerns.last_tied.map(month => {
    seen = in_month(all, month)
    names.filter(other => judge(seen, name, other, criteria) == :tie)
  })

  History { name, records, concerns, last_friends: last_friends else [] }
}

// This doesn't make the month's Sociogram, whose search for groups can take minutes.
fn records_for(
  all: [Observation],
  register: Attendance,
  month: time.YearMonth,
  names: [Text],
  criteria: Criteria,
) -> List<Record> {
  seen = in_month(all, month)
  came = register.roster([month])
  roster = register.report_roster(month)
  names.map(name => Record {
    month,
    standing: if came.has(name) {
      some(standing.assess(seen, name, roster, criteria))
    } else {
      none
    },
    times_present: times_present(seen, name),
    times_noted: times_noted(seen, name),
    times_alone: times_alone(seen, name),
  })
}

// Wherever an overview has a child's standing, it's the one in that month's own report.
pub proof fn agrees_with_each_month(
  all: [Observation],
  register: Attendance,
  months: [time.YearMonth],
  criteria: Criteria,
  at: Size,
) {
  require at < months.size

  spec roster = register.report_roster(months[at])
  claim if Overview(all, register, months, criteria) returns span {
    every child in span.children {
      if child.records[at].standing is some(found) {
        roster.has(child.name)
          and every reported in Sociogram(all, roster, months[at], criteria).children {
            if reported.name == child.name { reported.standing == found }
          }
      }
    }
  }
}
