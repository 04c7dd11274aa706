// Reads a time of day, as either file writes it.
import time
import ./mistakes { Problem }

// An earlier time is an afternoon on a 12-hour clock, and would count children who had gone home.
pub type Daytime = time.TimeOfDay where it.hour >= 6

pub fn parse(word: Str) -> Daytime {
  at = time_in(word)
    else fail Problem { message: "expected a time such as 9:30, but found \"{word}\"" }
  Daytime.of(at)
    else fail Problem { message: "{word} is before 6:00, so use the 24-hour clock, as in 13:30" }
}

// A time before 6:00 counts here too, or a comment could hide a note that would be refused.
pub fn starts_with_time(word: Str) -> Bool {
  ["9:30".size, "10:30".size].any(size => time_in(word.first_bytes(size)) is not none)
}

fn time_in(word: Str) -> time.TimeOfDay? {
  time.TimeOfDay.parse(if word.find(':') == 1 { "0{word}" } else { "{word}" })
}
