import time
import ./observation { Activity, Observation }
import ./sociogram { Sociogram }
import ./ties { Criteria }

pub fn date(text: Str) -> time.Date { time.Date.parse(text) else panic("that isn't a date") }

// Builds observations from a shorthand in which each letter is a child. In "ab c ?d", a and b are
// playing together, c is playing alone, and d is present but not noted. Anyone else is away.
pub fn looks(shorthands: [Str], day: Str = "2026-11-02") -> List<Observation> {
  shorthands.map(shorthand => {
    var present = Map<Text, Activity>()
    for game, word in shorthand.words().list() {
      for letter in word.trim_prefix("?").chars {
        present["{letter}"] = if word.starts_with("?") { :not_noted } else { :playing(game) }
      }
    }

    Observation { date: date(day), present }
  })
}

// A game between two of the ten children in `class_with`.
pub type Pupil = Int where 0 <= it <= 9
pub data Game { first: Pupil, second: Pupil }

// Each game makes a tie. A child who is in none is unknown, and one who only plays with themselves
// is isolated.
pub fn class_with(games: [Game]) -> Sociogram {
  names: List<Text> = ["a", "b", "c", "d", "e", "f", "g", "h", "i", "j"]
  shorthands = games.map(game => "?abcdefghij {names[game.first]}{names[game.second]}")
  seen = looks(shorthands.map(shorthand => shorthand[..]))
  Sociogram(seen, names, date("2026-11-01").year_month(), Criteria { threshold: 1, minimum: 1 })
}

// The rows under a heading, with " | " between their cells.
pub fn rows_under(printed: Str, heading: Str) -> List<Text> {
  sections = printed.split_text("\n\n").filter(section => section.starts_with("{heading}\n"))
  expect sections.size <= 1
  sections.flat_map(section => section.lines()[1..].map(line => {
    line.split_text("  ").map(cell => cell.trim()).filter(cell => not cell.is_empty()).join(" | ")
  }))
}
