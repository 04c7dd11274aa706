// Decides what can be said of one child: how many ties they have, or that it's too soon to tell.
import ./observation { Observation, tally, times_noted }
import ./ties { Criteria, judge, meets_threshold }

pub type Standing = unknown(Doubt) | isolated | tied(TieCount)

pub type Doubt =
  | seldom_noted
  | few_chances  // The child was noted often enough, but the pairs that would settle it weren't.

pub type TieCount = Size where it >= 1

pub fn Standing.tie_count(self) -> Size {
  if self is :tied(count) { count } else { 0 }
}

// A name that ends in `_by_rule` states a rule for the claims. The code works out the same thing
// separately, under the plain name, so that one slip can't change both.
spec fn is_likely_tie_by_rule(
  seen: [Observation],
  child: Str,
  other: Str,
  criteria: Criteria,
) -> Bool {
  meets_threshold(tally(seen, child, other), criteria)
    and tally(seen, child, other).together * 100 >= times_noted(seen, child) * criteria.threshold
}

pub fn assess(seen: [Observation], child: Str, roster: [Text], criteria: Criteria) -> Standing {
  claim (result == :unknown(:seldom_noted)) == (times_noted(seen, child) < criteria.minimum)
  claim (result is :tied(_)) == roster.any(other => judge(seen, child, other, criteria) == :tie)
  claim if result is :tied(count) {
    count == roster.count(other => judge(seen, child, other, criteria) == :tie)
  }

  // Nobody is called isolated for having been away.
  claim if result == :isolated { observation.times_present(seen, child) >= criteria.minimum }

  // Nor while any pair of theirs is likely to be a tie, even one that can't be judged yet. But a
  // child who is known to play apart from everyone isn't passed over as unknown.
  spec is_compared_by_rule = any other in roster { judge(seen, child, other, criteria) == :no_tie }
  claim (result == :isolated)
    == (is_compared_by_rule and every other in roster {
      other == child
        or (judge(seen, child, other, criteria) != :tie
          and not is_likely_tie_by_rule(seen, child, other, criteria))
    })

  // However many visitors come, a few games with each can't hide a child who has been well
  // observed.
  claim if is_compared_by_rule and result is :unknown(_) {
    any other in roster {
      other != child
        and tally(seen, child, other).together * 100
          >= times_noted(seen, child) * criteria.threshold
    }
  }

  if times_noted(seen, child) < criteria.minimum { return :unknown(:seldom_noted) }

  count = roster.count(other => judge(seen, child, other, criteria) == :tie)
  if count > 0 { return :tied(count) }

  is_compared = roster.any(other => judge(seen, child, other, criteria) == :no_tie)
  may_have_tie = roster.any(other => other != child and is_likely_tie(seen, child, other, criteria))
  if is_compared and not may_have_tie { :isolated } else { :unknown(:few_chances) }
}

// A visitor's pair can be at the threshold after one game, so their games also have to be that
// share of all the child's own.
fn is_likely_tie(seen: [Observation], child: Str, other: Str, criteria: Criteria) -> Bool {
  counts = tally(seen, child, other)
  counts.chances > 0
    and counts.percent() >= criteria.threshold
    and counts.together * 100 >= times_noted(seen, child) * criteria.threshold
}
