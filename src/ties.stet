// Decides which pairs of children play together often enough to be called a tie.
import ./observation { Observation, Tally, tally, times_noted }

pub type Percent = Int where 1 <= it <= 100, "has to be a whole percentage from 1 to 100"
pub type Minimum = Int where it >= 1, "has to be at least 1"

// `minimum` is how many notes it takes to judge a child, and how many chances to judge a pair.
pub data Criteria { threshold: Percent, minimum: Minimum }

pub type Verdict = tie | no_tie | unknown

pub spec fn is_judged(seen: [Observation], first: Str, second: Str, criteria: Criteria) -> Bool {
  first != second
    and times_noted(seen, first) >= criteria.minimum
    and times_noted(seen, second) >= criteria.minimum
    and tally(seen, first, second).chances >= criteria.minimum
}

pub spec fn meets_threshold(counts: Tally, criteria: Criteria) -> Bool {
  counts.together * 100 >= counts.chances * criteria.threshold
}

pub fn judge(seen: [Observation], first: Str, second: Str, criteria: Criteria) -> Verdict {
  claim (result == :unknown) == not is_judged(seen, first, second, criteria)
  claim if result != :unknown {
    (result == :tie) == meets_threshold(tally(seen, first, second), criteria)
  }

  // Whatever the options are, children who never played together aren't shown as friends, and
  // children who always did aren't shown as apart.
  claim if result == :tie { tally(seen, first, second).together > 0 }
  claim if result == :no_tie {
    tally(seen, first, second).together < tally(seen, first, second).chances
  }

  counts = tally(seen, first, second)
  evidence = min(counts.chances, min(times_noted(seen, first), times_noted(seen, second)))
  if first == second or evidence < criteria.minimum { return :unknown }
  if counts.percent() >= criteria.threshold { :tie } else { :no_tie }
}

pub proof fn ties_are_mutual(seen: [Observation], first: Str, second: Str, criteria: Criteria) {
  claim judge(seen, first, second, criteria) == judge(seen, second, first, criteria)
}

// Two children who are noted often enough, and never without each other, are a tie at any
// threshold.
pub proof fn inseparable_friends_are_a_tie(
  seen: [Observation],
  first: Str,
  second: Str,
  criteria: Criteria,
) {
  require first != second and times_noted(seen, first) >= criteria.minimum
  require every each in seen {
    if each.is_noted(first) or each.is_noted(second) {
      each.present.get(first) == each.present.get(second)
    }
  }

  claim judge(seen, first, second, criteria) == :tie
}

// How a pair has changed since the previous month.
pub type Change =
  | kept
  | new
  | perhaps_new   // The previous month has too few observations of this pair.
  | not_compared  // The previous month has no observations at all.
  | faded         // It was a tie, and is now known not to be.

// Returns none if there's nothing to show: no tie now, and none that's known to have faded.
pub table compare(previous: Verdict?, now: Verdict) -> Change? {
  none           | :tie    => :not_compared
  some(:tie)     | :tie    => :kept
  some(:no_tie)  | :tie    => :new
  some(:unknown) | :tie    => :perhaps_new
  some(:tie)     | :no_tie => :faded
  _              | _       => none
}
