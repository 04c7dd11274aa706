// Decides from a child's months whether there's any reason to watch them.
import time
import ./overview { Record }
import ./ties { Minimum }

pub data Concerns {
  is_never_judged: Bool,
  without_ties: List<time.YearMonth>,  // The months with no ties since the last that had one.
  last_tied: time.YearMonth?,          // That month, if there are any such months after it.
  often_alone: Record?,
  seldom_noted: Record?,
  // Being away is no concern by itself, so this is only beside another.
  last_here: time.YearMonth?,
}

// The records run from the oldest month to the last.
pub fn Concerns.new(records: [Record], minimum: Minimum) -> Concerns {
  last_tied = records.find_last_where(record => record.standing is some(:tied(_)))
  since = records[(last_tied.map(at => at + 1) else 0)..]
  without_ties = since.filter(record => record.standing == :isolated).map(record => record.month)

  var found = Concerns {
    is_never_judged: last_tied is none and without_ties.is_empty(),
    without_ties,
    last_tied: if without_ties.is_empty() { none } else { last_tied.map(at => records[at].month) },
    often_alone: often_alone(records, minimum),
    seldom_noted: seldom_noted(records, minimum),
    last_here: none,
  }

  if not found.is_empty() { found.last_here = last_here(records) }
  found
}

pub fn Concerns.is_empty(self) -> Bool {
  not @is_never_judged
    and @without_ties.is_empty()
    and @often_alone is none
    and @seldom_noted is none
}

fn often_alone(records: [Record], minimum: Minimum) -> Record? {
  latest = try records.last_where(record => record.times_noted >= minimum)
  if 2 * latest.times_alone >= latest.times_noted { latest } else { none }
}

fn seldom_noted(records: [Record], minimum: Minimum) -> Record? {
  latest = try records.last_where(record => record.times_present >= minimum)
  if latest.times_noted < minimum { latest } else { none }
}

// Returns none if they came in the last month.
fn last_here(records: [Record]) -> time.YearMonth? {
  at = try records.find_last_where(record => record.standing is not none)
  if at == records.size - 1 { none } else { records[at].month }
}
