// Gathers all that's known about one month, which other modules call its findings. The report and
// the picture both show these.
import time
import ./groups
import ./observation {
  Observation, Tally, in_month, in_month_before, tally, times_noted, times_present,
}
import ./standing { Standing }
import ./ties { Change, Criteria, judge }

pub data Child {
  name: Text,
  times_present: Size,
  times_noted: Size,
  standing: Standing,
  closest: Playmate?,         // Who they played with most times, whether or not that's a tie.
  unjudged_ties: List<Text>,  // Last month's friends, where this month can't say if they still are.
}

pub data Playmate { name: Text, tally: Tally }

// `first` and `second` are positions in the sociogram's `children`.
pub data Pair { first: Size, second: Size, tally: Tally, previous: Tally, change: Change }

pub data Sociogram {
  month: time.YearMonth,
  criteria: Criteria,
  observation_count: Size,
  previous_observation_count: Size,
  children: List<Child>,
  ties: List<Pair>,
  faded: List<Pair>,
  groups: List<List<Size>>,  // Their members are positions in `children` too.
}

pub fn Sociogram.new(
  all: [Observation],
  roster: [Text],
  month: time.YearMonth,
  criteria: Criteria,
) -> Sociogram {
  claim result.month == month and result.criteria == criteria
  claim result.observation_count == in_month(all, month).size
  claim result.previous_observation_count == in_month_before(all, month).size
  claim result.children.map(child => child.name) == roster
  claim every child in result.children {
    child.times_present == in_month(all, month).count(each => each.present.has(child.name))
      and child.times_noted == times_noted(in_month(all, month), child.name)
  }

  claim every child in result.children {
    child.standing == standing.assess(in_month(all, month), child.name, roster, criteria)
  }

  claim every child in result.children {
    if times_noted(in_month(all, month), child.name) < criteria.minimum {
      child.standing is :unknown(_)
    }
  }

  claim every child in result.children {
    child.unjudged_ties == roster.filter(other => {
      judge(in_month_before(all, month), child.name, other, criteria) == :tie
        and judge(in_month(all, month), child.name, other, criteria) == :unknown
    })
  }

  claim every members in result.groups {
    every a in members {
      every b in members {
        if a < b {
          judge(in_month(all, month), roster[a], roster[b], criteria) == :tie
        }
      }
    }
  }

  claim every tie in result.ties {
    tie.tally == tally(in_month(all, month), roster[tie.first], roster[tie.second])
      and tie.previous == tally(in_month_before(all, month), roster[tie.first], roster[tie.second])
  }

  // No tie is overlooked.
  claim every a in 0..roster.size {
    every b in a + 1..roster.size {
      if judge(in_month(all, month), roster[a], roster[b], criteria) == :tie {
        any tie in result.ties { tie.first == a and tie.second == b }
      }
    }
  }

  claim every tie in result.ties {
    judge(in_month(all, month), roster[tie.first], roster[tie.second], criteria) == :tie
      and (tie.change == :new)
        == (judge(in_month_before(all, month), roster[tie.first], roster[tie.second], criteria)
          == :no_tie)
  }

  claim every tie in result.ties {
    (tie.change == :kept)
      == (judge(in_month_before(all, month), roster[tie.first], roster[tie.second], criteria)
        == :tie)
  }

  // However few observations last month had, a tie that they can't settle is "perhaps new".
  claim every tie in result.ties {
    (tie.change == :not_compared) == in_month_before(all, month).is_empty()
      and (tie.change == :perhaps_new)
        == (not in_month_before(all, month).is_empty()
          and judge(in_month_before(all, month), roster[tie.first], roster[tie.second], criteria)
            == :unknown)
  }

  // A pair isn't called new unless both were here and noted often enough last month to be judged.
  claim every tie in result.ties {
    if tie.change == :new {
      tie.previous.chances >= criteria.minimum
        and tie.previous.together * 100 < tie.previous.chances * criteria.threshold
        and times_noted(in_month_before(all, month), roster[tie.first]) >= criteria.minimum
        and times_noted(in_month_before(all, month), roster[tie.second]) >= criteria.minimum
    }
  }

  // Nor is a tie said to have ended because one of the two was away.
  claim every pair in result.faded {
    judge(in_month_before(all, month), roster[pair.first], roster[pair.second], criteria) == :tie
      and judge(in_month(all, month), roster[pair.first], roster[pair.second], criteria) == :no_tie
  }

  seen = in_month(all, month)
  earlier = in_month_before(all, month)
  pairs = find_pairs(seen, earlier, roster, criteria)
  current = pairs.filter(pair => pair.change != :faded)
  Sociogram {
    month,
    criteria,
    observation_count: seen.size,
    previous_observation_count: earlier.size,
    children: roster.map(name => describe_child(seen, earlier, name, roster, criteria)),
    ties: current,
    faded: pairs.filter(pair => pair.change == :faded),
    groups: groups.find(roster.size, Set.of(current.map(pair => (pair.first, pair.second)))),
  }
}

fn describe_child(
  seen: [Observation],
  earlier: [Observation],
  name: Str,
  roster: [Text],
  criteria: Criteria,
) -> Child {
  playmates = roster
    .map(other => Playmate { name: other, tally: tally(seen, name, other) })
    .filter(playmate => playmate.name != name and playmate.tally.together > 0)
  Child {
    name,
    times_present: times_present(seen, name),
    times_noted: times_noted(seen, name),
    standing: standing.assess(seen, name, roster, criteria),
    closest: playmates.min_by(playmate => (-playmate.tally.together, playmate.tally.chances)),
    unjudged_ties: roster.filter(other => {
      judge(earlier, name, other, criteria) == :tie
        and judge(seen, name, other, criteria) == :unknown
    }),
  }
}

// Lists the pairs that are ties now, or whose tie has faded.
fn find_pairs(
  seen: [Observation],
  earlier: [Observation],
  roster: [Text],
  criteria: Criteria,
) -> List<Pair> {
  claim every pair in result {
    pair.first < pair.second < roster.size
      and pair.tally == tally(seen, roster[pair.first], roster[pair.second])
      and pair.previous == tally(earlier, roster[pair.first], roster[pair.second])
      and change_of(seen, earlier, roster[pair.first], roster[pair.second], criteria) == pair.change
  }

  claim every a in 0..roster.size {
    every b in a + 1..roster.size {
      if change_of(seen, earlier, roster[a], roster[b], criteria) is not none {
        any pair in result { pair.first == a and pair.second == b }
      }
    }
  }

  var pairs = List<Pair>()
  for first, a in roster {
    for second in first + 1..roster.size {
      b = roster[second]
      change = change_of(seen, earlier, a, b, criteria) else continue
      pairs.push(Pair {
        first,
        second,
        tally: tally(seen, a, b),
        previous: tally(earlier, a, b),
        change,
      })
    }
  }

  pairs
}

fn change_of(
  seen: [Observation],
  earlier: [Observation],
  a: Str,
  b: Str,
  criteria: Criteria,
) -> Change? {
  previous = if earlier.is_empty() { none } else { some(judge(earlier, a, b, criteria)) }
  ties.compare(previous, judge(seen, a, b, criteria))
}
