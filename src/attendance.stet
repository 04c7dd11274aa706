// Reads who was here on each day, from lines such as:
//
//     2026-11-02 Alder, Birch, Fern (until 12:00), Moss (from 10:30)
import time
import ./calendar
import ./daytime { Daytime }
import ./entries
import ./mistakes { Problem }
import ./names

// Both ends are included. An end that's none is the start or the end of the day.
data Stay { child: Text, arrival: Daytime?, departure: Daytime? }

pub type Attendance {
  spellings: Map<Text, Text>,  // From a name's key to the way that it was first written.
  days: Map<time.Date, List<Stay>>,
}

pub fn parse(text: Str) -> Attendance {
  var attendance = Attendance { spellings: Map(), days: Map() }
  entries.read_each(text, (date, listed) => {
    for item in listed.split(',') { attendance.add(date, parse_stay(item)) }
  })

  attendance
}

fn parse_stay(item: Str) -> Stay {
  (name, bracketed) = item.cut('(')
  child = names.parse(name)
  hours = bracketed else return Stay { child, arrival: none, departure: none }

  unclear = Problem {
    message: "write {child}'s hours as (from 9:30), (until 12:00) or (from 9:30 until 12:00)",
  }

  inside = hours.trim().strip_suffix(")") else fail unclear
  stay = match inside.words().list() {
    ["from", start] => Stay { child, arrival: daytime.parse(start), departure: none }
    ["until", end] => Stay { child, arrival: none, departure: daytime.parse(end) }
    ["from", start, "until", end] => Stay {
      child,
      arrival: daytime.parse(start),
      departure: daytime.parse(end),
    }
    else => fail unclear
  }

  if is_before(stay.departure, stay.arrival) {
    fail Problem { message: "{child} leaves before arriving" }
  }

  stay
}

fn is_before(first: time.TimeOfDay?, second: time.TimeOfDay?) -> Bool {
  first is some(early) and second is some(late) and early < late
}

fn Stay.covers(self, at: time.TimeOfDay) -> Bool {
  not is_before(at, @arrival) and not is_before(@departure, at)
}

fn Stay.clashes_with(self, other: Stay) -> Bool {
  @child == other.child
    and not is_before(@departure, other.arrival)
    and not is_before(other.departure, @arrival)
}

// Overlapping stays are refused and not merged. Otherwise "Fern (until 12:00)", added below a line
// that lists Fern for the whole day, would have no effect, and her afternoon would count.
fn Attendance.add(edit self, date: time.Date, written: Stay) {
  child = @spellings.get_or_insert(names.key(written.child), written.child)
  stay = Stay { ..written, child }
  edit stays = @days.get_or_insert(date, [])
  if stays.any(other => other.clashes_with(stay)) {
    fail Problem { message: "{stay.child} is already listed for that time on {date}" }
  }

  stays.push(stay)
}

// Returns the attendance's own spelling of a name, or none if no such child ever came.
pub fn Attendance.find_child(self, name: Str) -> Text? { @spellings.get(names.key(name)) }

// Returns none if no attendance was taken that day.
pub fn Attendance.present_at(self, date: time.Date, at: Daytime) -> List<Text>? {
  claim (result is none) == not @days.has(date)
  claim if result is some(children) and @days.get(date) is some(stays) {
    every child: Text {
      children.has(child) == any stay in stays {
        stay.child == child
          and (if stay.arrival is some(start) { start <= at })
          and (if stay.departure is some(end) { at <= end })
      }
    }
  }

  stays = try @days.get(date)
  stays.filter(stay => stay.covers(at)).map(stay => stay.child)
}

// Lists each child who came at all in one of these months, in order of their names.
pub fn Attendance.roster(self, months: [time.YearMonth]) -> List<Text> {
  claim every date, stays in @days {
    if months.has(date.year_month()) {
      every stay in stays { result.count_of(stay.child) == 1 }
    }
  }

  claim every child in result {
    any date, stays in @days {
      months.has(date.year_month()) and any stay in stays { stay.child == child }
    }
  }

  var children = Set<Text>()
  for date, stays in @days {
    invariant every day, listed in @days {
      if not _rest.has(day) and months.has(day.year_month()) {
        every stay in listed { children.has(stay.child) }
      }
    }

    if months.has(date.year_month()) { children.extend(stays.map(stay => stay.child)) }
  }

  prove every child in children.keys() { children.keys().count_of(child) == 1 }
  children.keys().sorted_by(child => names.key(child))
}

// A child who came last month and has been away since is still in a month's report, as unknown.
pub fn Attendance.report_roster(self, month: time.YearMonth) -> List<Text> {
  claim every child in @roster([month]) { result.has(child) }

  @roster([month, calendar.month_before(month) else month])
}

// Lists the months from `first` to `last` that have attendance, oldest first.
pub fn Attendance.months_from(
  self,
  first: time.YearMonth,
  last: time.YearMonth,
) -> List<time.YearMonth> {
  claim every month: time.YearMonth {
    result.has(month)
      == (first <= month and month <= last and any date, _ in @days { date.year_month() == month })
  }

  claim every at in 1..result.size { result[at - 1] < result[at] }

  months = Set.of(@days.keys().map(date => date.year_month()))
  months.keys().filter(month => first <= month and month <= last).sorted()
}
