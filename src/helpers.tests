import time
import ./observation { Activity, Observation }
import ./sociogram { Sociogram }
import ./ties { Criteria }

pub fn date(text: Str) -> time.Date { time.Date.parse(text) else panic("that isn't a date") }

pub fn year_month(text: Str) -> time.YearMonth {
  time.YearMonth.parse(text) else panic("that isn't a month")
}

// The findings for November 2026. Unless other criteria are given, one game makes a tie.
pub fn november(
  all: [Observation],
  roster: [Text],
  criteria: Criteria = Criteria { threshold: 1, minimum: 1 },
) -> Sociogram {
  Sociogram(all, roster, year_month("2026-11"), criteria)
}

// A roster in which each letter is a child.
pub fn lettered(letters: Str) -> List<Text> { letters.char_list().map(letter => "{letter}") }

// Builds observations from a shorthand in which each letter is a child. In "ab c ?d", a and b are
// playing together, c is playing alone, and d is present but not noted. Anyone else is away.
pub fn looks(shorthands: [Str], day: Str = "2026-11-02") -> List<Observation> {
  shorthands.map(shorthand => {
    var present = Map<Text, Activity>()
    for game, word in shorthand.words().list() {
      for letter in word.trim_prefix("?").chars {
        present["{letter}"] = if word.starts_with("?") { :not_noted } else { :playing(game) }
      }
    }

    Observation { date: date(day), present }
  })
}

// A game between two of the ten children in `class_with`.
pub type Pupil = Int where 0 <= it <= 9
pub data Game { first: Pupil, second: Pupil }

// Each game makes a tie. A child who is in none is unknown, and one who only plays with themselves
// is isolated.
pub fn class_with(games: [Game]) -> Sociogram {
  names = lettered("abcdefghij")
  shorthands = games.map(game => "?abcdefghij {names[game.first]}{names[game.second]}")
  november(looks(shorthands.map(shorthand => shorthand[..])), names)
}

// The rows under a heading, with " | " between their cells.
pub fn rows_under(printed: Str, heading: Str) -> List<Text> {
  sections = printed.split_text("\n\n").filter(section => section.starts_with("{heading}\n"))
  expect sections.size <= 1
  sections.flat_map(section => section.lines()[1..].map(line => {
    line.split_text("  ").map(cell => cell.trim()).filter(cell => not cell.is_empty()).join(" | ")
  }))
}
