import time
import ./observation { Activity, Observation }

pub fn date(text: Str) -> time.Date { time.Date.parse(text) else panic("that isn't a date") }

// Builds observations from a shorthand in which each letter is a child. In "ab c ?d", a and b are
// playing together, c is playing alone, and d is present but not noted. Anyone else is away.
pub fn looks(shorthands: [Str], day: Str = "2026-11-02") -> List<Observation> {
  shorthands.map(shorthand => {
    var present = Map<Text, Activity>()
    for game, word in shorthand.words().list() {
      for letter in word.trim_prefix("?").chars {
        present["{letter}"] = if word.starts_with("?") { :not_noted } else { :playing(game) }
      }
    }

    Observation { date: date(day), present }
  })
}
