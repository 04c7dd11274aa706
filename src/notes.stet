// Reads the teachers' notes. Each line is a look around, with a slash between one game and the
// next, and a child who is playing alone as a game of one:
//
//     2026-11-02 9:30 Alder, Birch / Clover, Fern, Moss / Wren
import time
import ./attendance { Attendance }
import ./daytime
import ./entries
import ./mistakes { Problem }
import ./names
import ./observation { Activity, Observation }

// Lines with the same date and time make one observation, so that two teachers who watch different
// parts of the wood at once don't give a pair two chances.
pub fn parse(text: Str, register: Attendance) -> List<Observation> {
  var observations = Map<(time.Date, time.TimeOfDay), Observation>()
  var game_count = 0
  entries.read_each(text, (date, entry) => {
    (first_word, games) = entry.cut(' ')
    at = daytime.parse(first_word)
    children = register.present_at(date, at)
      else fail Problem { message: "the attendance has no line for {date}" }
    present = Map.of(children, child => (child, Activity.not_noted))

    edit seen = observations.get_or_insert((date, at), Observation { date, present })
    for game in (games else "").split('/') {
      game_count += 1
      for name in game.split(',') {
        note_playing(edit seen, find_child(register, name), game_count)
      }
    }
  })

  observations.values()
}

fn find_child(register: Attendance, written: Str) -> Text {
  name = names.parse(written)
  register.find_child(name)
    else fail Problem { message: "nobody in the attendance is called {name}" }
}

fn note_playing(edit seen: Observation, child: Str, game: Int) {
  // A note is recorded or refused. It never makes a child present, or overwrites another note.
  claim succeeds == ((old seen).present.get(child) == :not_noted)
  claim if succeeds { seen.present.get(child) == :playing(game) }
  claim every other: Text {
    other == child or seen.present.get(other) == (old seen).present.get(other)
  }

  edit activity = seen.present.get(child)
    else fail Problem { message: "the attendance doesn't have {child} here at that time" }
  if activity is :playing(_) {
    fail Problem { message: "{child} is already noted at that time" }
  }

  activity = :playing(game)
}
