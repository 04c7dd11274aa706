// Makes up whole classes, with two months of play, for the tests of the picture and the report.
import random { Rng }
import ./helpers { date, november }
import ./observation { Activity, Observation }
import ./sociogram { Sociogram }
import ./ties { Criteria }

// The classes with seeds below this are tried in every run, and have every kind of finding.
pub const usual_count = 48

const names: List<Text> = [
  "Alder", "Ash", "Birch", "Clover", "Dove", "Fern", "Hazel", "Lark", "Moss", "Otter", "Pip",
  "Wren", "Zoé", "小松", "O'Oak", "<b>&co", "Little Red Fox", "Rumpelstiltskin",
]

// Children who play together when they can.
type Club = List<Text>

pub fn from_seed(seed: Int) -> Sociogram {
  var rng = random.new(seed)
  roster = rng.sample(names, rng.between(1, names.size)).sorted()
  club_count = rng.between(0, 2 * roster.size)
  criteria = Criteria { threshold: rng.between(1, 40), minimum: rng.between(1, 6) }
  make_up(edit rng, roster, club_count, criteria)
}

pub fn make_up(edit rng: Rng, roster: [Text], club_count: Size, criteria: Criteria) -> Sociogram {
  clubs = List.filled_by(club_count, _ => rng.sample(roster, min(rng.between(2, 5), roster.size)))
  var seen = month_of_play(edit rng, "2026-11-02", roster, clubs)
  if rng.chance(0.8) { seen += month_of_play(edit rng, "2026-10-01", roster, clubs) }

  november(seen, roster, criteria)
}

// Some of the clubs don't meet in a given month, and some of the children seldom come.
fn month_of_play(edit rng: Rng, day: Str, roster: [Text], clubs: [Club]) -> List<Observation> {
  var meeting = clubs.filter(_ => rng.chance(0.8))
  attendance =
    Map.of(roster, child => (child, rng.choice([0.0, 0.3, 0.8, 0.8, 0.9, 1.0, 1.0, 1.0]) else 1.0))
  List.filled_by(16, _ => {
    here = roster.filter(child => rng.chance(attendance.get(child) else 0.0))
    var present = Map.of(here, child => (child, Activity.not_noted))
    rng.shuffle(edit meeting)
    games = meeting + roster.map(child => [child])
    for number, game in games {
      for child in game {
        if present.get(child) == :not_noted and rng.chance(0.7) {
          present[child] = :playing(number)
        }
      }
    }

    Observation { date: date(day), present }
  })
}

test "the usual classes have every kind of finding" {
  usual = List.filled_by(usual_count, seed => from_seed(seed))
  standings = usual.flat_map(findings => findings.children.map(child => child.standing))
  changes = usual.flat_map(findings => (findings.ties + findings.faded).map(pair => pair.change))
  expect standings.has(:isolated) and standings.any(standing => standing.tie_count() > 8)
  expect standings.has(:unknown(:seldom_noted)) and standings.has(:unknown(:few_chances))
  expect ties.Change.all.all(change => changes.has(change))
  expect usual.any(findings => findings.groups.size > 8)
  expect usual.any(findings => {
    findings.children.any(
      child => child.standing == :isolated and not child.unjudged_ties.is_empty()
    )
  })

  expect usual.any(findings => findings.children.all(child => child.standing is :unknown(_)))
}
