// Decides from a child's months whether there's any reason to watch them.
import time
import ./record { Record }
import ./ties { Minimum }

// Each field is a remark. With the defaults, there are none.
pub data Concerns {
  is_never_judged: Bool = false,
  without_ties: List<time.YearMonth> = [],  // The months with no ties since the last that had one.
  last_tied: time.YearMonth? = none,        // That month, if there are any such months after it.
  often_alone: Solitude? = none,
  seldom_noted: Record? = none,
  // Being away is no concern by itself, so this is only beside another.
  last_here: time.YearMonth? = none,
}

// How often a child was alone, in total, and the months that those notes come from.
pub data Solitude { months: List<time.YearMonth>, times_alone: Size, times_noted: Size }

pub spec fn has_tie(record: Record) -> Bool { record.standing is some(:tied(_)) }
pub spec fn judges(record: Record) -> Bool { record.standing is some(:tied(_) | :isolated) }

pub spec fn is_latest_to_judge(records: [Record], at: Int) -> Bool {
  0 <= at < records.size
    and judges(records[at])
    and every later in at + 1..records.size { not judges(records[later]) }
}

spec fn came_lately(records: [Record]) -> Bool {
  any at in 0..records.size { at >= records.size - 2 and records[at].standing is not none }
}

// A month is thin if the child is noted less than the minimum in it. These are the ones at the end.
spec fn is_start_of_thin_months(records: [Record], start: Int, minimum: Minimum) -> Bool {
  0 <= start <= records.size
    and (start == 0 or records[start - 1].times_noted >= minimum)
    and every at in start..records.size { records[at].times_noted < minimum }
}

// The records run from the oldest month to the last.
pub fn Concerns.new(records: [Record], minimum: Minimum) -> Concerns {
  // First come the rules for the remarks, in the order of the fields.
  claim result.is_never_judged == every record in records { not judges(record) }
  claim if every record in records { not has_tie(record) } {
    result.last_tied is none
      and result.without_ties == records.filter(each => judges(each)).map(each => each.month)
  }

  claim every at in 0..records.size {
    if has_tie(records[at])
        and every later in at + 1..records.size { not has_tie(records[later]) } {
      result.without_ties == records[at + 1..].filter(each => judges(each)).map(each => each.month)
        and result.last_tied
          == if result.without_ties.is_empty() { none } else { some(records[at].month) }
    }
  }

  spec was_tied_by_rule = any at in 0..records.size {
    is_latest_to_judge(records, at) and has_tie(records[at])
  }

  // A child who has left has no remarks if they had a tie when they were last judged.
  claim if came_lately(records) or not was_tied_by_rule {
    result.often_alone == often_alone(records, minimum)
      and result.seldom_noted == seldom_noted(records, minimum)
  } else {
    result.is_empty()
  }

  claim result.last_here == if result.is_empty() { none } else { last_here(records) }

  // The rest say that nobody is overlooked or wronged. A child is off the list only if they had a
  // tie when they were last judged.
  claim result.is_empty()
    == (result.often_alone is none and result.seldom_noted is none and was_tied_by_rule)

  // However long a child is then away or unnoted, a month with no ties stays until they have a tie.
  claim every at in 0..records.size {
    if records[at].standing == :isolated
        and every later in at..records.size { not has_tie(records[later]) } {
      result.without_ties.has(records[at].month)
    }
  }

  // Nor is a month of being away or unnoted ever held against them.
  claim every month in result.without_ties {
    any record in records { record.month == month and record.standing == :isolated }
  }

  // A child who has been alone at every look since their last well-observed month is listed,
  // however thinly those looks are spread over the months.
  claim every start in 0..records.size {
    if came_lately(records)
        and is_start_of_thin_months(records, start, minimum)
        and records[start..].sum(each => each.times_noted) >= minimum
        and every each in records[start..] { each.times_alone == each.times_noted } {
      result.often_alone is not none
    }
  }

  latest_tie_at = records.find_last_where(record => record.standing is some(:tied(_)))
  since = records[(latest_tie_at.map(at => at + 1) else 0)..]
  without_ties = since.filter(record => record.standing == :isolated).map(record => record.month)

  // Leaving takes a child off the list only if they had a tie when they were last judged. Being
  // away never clears a month with no ties, or hides a child who was never judged.
  was_tied = latest_tie_at is not none and without_ties.is_empty()
  if was_tied and has_left(records) { return Concerns {} }

  var found = Concerns {
    is_never_judged: latest_tie_at is none and without_ties.is_empty(),
    without_ties,
    last_tied: if was_tied { none } else { latest_tie_at.map(at => records[at].month) },
    often_alone: often_alone(records, minimum),
    seldom_noted: seldom_noted(records, minimum),
  }

  if not found.is_empty() { found.last_here = last_here(records) }
  found
}

pub fn Concerns.is_empty(self) -> Bool {
  not @is_never_judged
    and @without_ties.is_empty()
    and @often_alone is none
    and @seldom_noted is none
}

// Each child came in one of the overview's months, so with only one or two, nobody has left.
fn has_left(records: [Record]) -> Bool {
  records.last_items(2).all(record => record.standing is none)
}

fn often_alone(records: [Record], minimum: Minimum) -> Solitude? {
  claim every start in 0..=records.size {
    if is_start_of_thin_months(records, start, minimum) {
      result
        == if alone_in(records[start..], minimum) is some(lately) {
          some(lately)
        } else if start > 0 {
          alone_in(records[start - 1..start], minimum)
        } else {
          none
        }
    }
  }

  // Adding months together never costs a child the remark that one month earned them.
  claim every at, record in records {
    if is_start_of_thin_months(records, at + 1, minimum)
        and 2 * record.times_alone >= record.times_noted {
      result is not none
    }
  }

  latest = records.find_last_where(record => record.times_noted >= minimum)
    else return alone_in(records, minimum)
  alone_in(records[latest + 1..], minimum) else alone_in(records[latest..latest + 1], minimum)
}

// Returns none unless these months together note the child enough, and alone half the time or more.
fn alone_in(records: [Record], minimum: Minimum) -> Solitude? {
  spec alone = records.sum(each => each.times_alone)
  spec noted = records.sum(each => each.times_noted)
  claim (result is not none) == (noted >= minimum and alone >= noted - alone)
  claim if result is some(found) {
    found.times_alone == alone
      and found.times_noted == noted
      and found.months == records.filter(each => each.times_noted != 0).map(each => each.month)
  }

  times_alone = records.sum(record => record.times_alone)
  times_noted = records.sum(record => record.times_noted)
  if times_noted < minimum or 2 * times_alone < times_noted { return none }

  months = records.filter(record => record.times_noted > 0).map(record => record.month)
  Solitude { months, times_alone, times_noted }
}

fn seldom_noted(records: [Record], minimum: Minimum) -> Record? {
  claim if every record in records { record.times_present < minimum } { result is none }
  claim every at, record in records {
    if record.times_present >= minimum
        and every later in at + 1..records.size { records[later].times_present < minimum } {
      result == if record.times_noted >= minimum { none } else { some(record) }
    }
  }

  latest = try records.last_where(record => record.times_present >= minimum)
  if latest.times_noted < minimum { latest } else { none }
}

// Returns none if they came in the last month.
fn last_here(records: [Record]) -> time.YearMonth? {
  claim every at, record in records {
    if record.standing is not none
        and every later in at + 1..records.size { records[later].standing is none } {
      result == if at + 1 < records.size { some(record.month) } else { none }
    }
  }

  at = try records.find_last_where(record => record.standing is not none)
  if at == records.size - 1 { none } else { records[at].month }
}
