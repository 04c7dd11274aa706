// Gathers all that's known about one month. The report and the picture both show one of these.
import time
import ./groups
import ./observation { Observation, Tally, tally, times_noted, times_present }
import ./standing { Standing }
import ./ties { Criteria, judge }

pub data Child {
  name: Text,
  times_present: Size,
  times_noted: Size,
  standing: Standing,
  closest: Playmate?,  // Who they played with most times, whether or not that's a tie.
}

pub data Playmate { name: Text, tally: Tally }

// `first` and `second` are positions in the sociogram's `children`.
pub data Pair { first: Size, second: Size, tally: Tally }

pub data Sociogram {
  month: time.YearMonth,
  criteria: Criteria,
  observation_count: Size,
  children: List<Child>,
  ties: List<Pair>,
  groups: List<List<Size>>,  // Their members are positions in `children` too.
}

pub fn in_month(all: [Observation], month: time.YearMonth) -> List<Observation> {
  claim result
    == all.filter(each => each.date.year == month.year and each.date.month == month.month)

  all.filter(each => each.date.year_month() == month)
}

pub fn Sociogram.new(
  all: [Observation],
  roster: [Text],
  month: time.YearMonth,
  criteria: Criteria,
) -> Sociogram {
  claim result.children.map(child => child.name) == roster
  claim every child in result.children {
    if times_noted(in_month(all, month), child.name) < criteria.minimum {
      child.standing is :unknown(_)
    }
  }

  claim every members in result.groups {
    every a in members {
      every b in members {
        if a < b {
          judge(in_month(all, month), roster[a], roster[b], criteria) == :tie
        }
      }
    }
  }

  seen = in_month(all, month)
  pairs = find_ties(seen, roster, criteria)
  Sociogram {
    month,
    criteria,
    observation_count: seen.size,
    children: roster.map(name => describe_child(seen, name, roster, criteria)),
    ties: pairs,
    groups: groups.find(roster.size, Set.of(pairs.map(pair => (pair.first, pair.second)))),
  }
}

fn describe_child(seen: [Observation], name: Str, roster: [Text], criteria: Criteria) -> Child {
  playmates = roster
    .map(other => Playmate { name: other, tally: tally(seen, name, other) })
    .filter(playmate => playmate.name != name and playmate.tally.together > 0)
  Child {
    name,
    times_present: times_present(seen, name),
    times_noted: times_noted(seen, name),
    standing: standing.assess(seen, name, roster, criteria),
    closest: playmates.min_by(playmate => (-playmate.tally.together, playmate.tally.chances)),
  }
}

fn find_ties(seen: [Observation], roster: [Text], criteria: Criteria) -> List<Pair> {
  claim every pair in result {
    pair.first < pair.second < roster.size
      and judge(seen, roster[pair.first], roster[pair.second], criteria) == :tie
  }

  var pairs = List<Pair>()
  for first in 0..roster.size {
    for second in first + 1..roster.size {
      if judge(seen, roster[first], roster[second], criteria) == :tie {
        pairs.push(Pair { first, second, tally: tally(seen, roster[first], roster[second]) })
      }
    }
  }

  pairs
}
