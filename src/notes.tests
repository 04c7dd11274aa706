import ./mistakes { mistakes_in, refused_lines }
import ./observation { Tally, tally, times_noted, times_present }

const two_days = """
  2026-11-02 Alder, Birch, Clover, Fern (until 12:00)
  2026-11-03 Alder, Clover
  """

fn read(text: Str) -> List<Observation> { parse(text, attendance.parse(two_days)) }

test "notes and attendance together give each pair's chances" {
  seen = read("""
    2026-11-02 9:30 alder, Fern / Birch
    2026-11-02 14:00 Alder, Birch
    2026-11-03 9:30 Alder
    """)
  expect tally(seen, "Alder", "Fern") == Tally { together: 1, chances: 1 }
  expect tally(seen, "Alder", "Birch") == Tally { together: 1, chances: 2 }
  expect tally(seen, "Alder", "Clover") == Tally { together: 0, chances: 3 }
  expect times_present(seen, "Clover") == 3 and times_noted(seen, "Clover") == 0
}

test "lines with the same time are one observation, and their games stay apart" {
  seen = read("""
    2026-11-02 9:30 Alder, Birch
    2026-11-03 9:30 Alder
    2026-11-02 09:30 Clover, Fern
    """)
  expect seen.size == 2
  expect tally(seen, "Clover", "Fern") == Tally { together: 1, chances: 1 }
  expect tally(seen, "Alder", "Fern") == Tally { together: 0, chances: 1 }
}

test "notes that can't be read, or that disagree with the attendance, are refused" {
  expect mistakes_in(two_days, """
    2026-11-02 Alder, Birch
    2026-11-02 9:00
    2026-11-02 9:10 Alder, Brich
    2026-11-02 12:01 Fern
    2026-11-03 9:00 Birch
    2026-11-04 9:00 Alder
    2026-11-02 9:20 Alder, Birch / Alder
    2026-11-02 9:30 Alder / / Birch
    """)
    == [
      "1: expected a time such as 9:30, but found \"Alder,\"",
      "2: a name is missing",
      "3: nobody in the attendance is called Brich",
      "4: the attendance doesn't have Fern here at that time",
      "5: the attendance doesn't have Birch here at that time",
      "6: the attendance has no line for 2026-11-04",
      "7: Alder is already noted at that time",
      "8: a name is missing",
    ]
}

// The rest of this file compares the reading of both files with a plain model.
type Kid = ash | birch | clover
type Hour = Int where 9 <= it <= 12
type Hours = away | all_day | arrives(Hour) | leaves(Hour) | only_at(Hour) | out_at(Hour)
type Slip = short_date | no_time | unknown_name | stray_comma | remark

// A line with one or two games. The children are numbered by their game, and 0 leaves one out.
type GameNumber = Int where 0 <= it <= 2
data Note { is_tuesday: Bool, hour: Hour, games: [GameNumber; 3], slip: Slip? }

fn Note.date(self) -> Str {
  if @is_tuesday { "2026-11-03" } else { "2026-11-02" }
}

fn Note.is_at_same_time(self, other: Note) -> Bool {
  @is_tuesday == other.is_tuesday and @hour == other.hour
}

fn Note.names(self, kid: Kid) -> Bool { @games[Int(kid)] != 0 }

fn Note.line(self) -> Text {
  games = [1, 2]
    .map(game => Kid.all.filter(kid => @games[Int(kid)] == game).map(kid => kid.name).join(", "))
    .filter(game => not game.is_empty())
    .join(" / ")
  match @slip {
    none => "{@date()} {@hour}:00 {games}"
    some(:short_date) => "{@date()[5..]} {@hour}:00 {games}"
    some(:no_time) => "{@date()} {games}"
    some(:unknown_name) => "{@date()} {@hour}:00 {games} / dove"
    some(:stray_comma) => "{@date()} {@hour}:00 {games},"
    some(:remark) => "{@date()} {@hour}:00 {games} # by the stream"
  }
}

// Zed keeps a day from being empty.
fn attendance_line(date: Str, day: [Hours; 3]) -> Text {
  stays = Kid.all.map(kid => match day[Int(kid)] {
    :away => ""
    :all_day => ", {kid.name}"
    :arrives(hour) => ", {kid.name} (from {hour}:00)"
    :leaves(hour) => ", {kid.name} (until {hour}:00)"
    :only_at(hour) => ", {kid.name} (from {hour}:00 until {hour}:00)"
    :out_at(hour) => ", {kid.name} (from {hour}:01), {kid.name} (until {hour - 1}:59)"
  })

  "{date} Zed{stays.join("")}\n"
}

fn is_here(days: [[Hours; 3]; 2], kid: Kid, note: Note) -> Bool {
  match days[if note.is_tuesday { 1 } else { 0 }][Int(kid)] {
    :away => false
    :all_day => true
    :arrives(hour) => note.hour >= hour
    :leaves(hour) => note.hour <= hour
    :only_at(hour) => note.hour == hour
    :out_at(hour) => note.hour != hour
  }
}

fn is_acceptable(note: Note, earlier: [Note], days: [[Hours; 3]; 2]) -> Bool {
  named = Kid.all.filter(kid => note.names(kid))
  note.slip is none and not named.is_empty() and named.all(kid => {
    is_here(days, kid, note)
      and not earlier.any(other => other.is_at_same_time(note) and other.names(kid))
  })
}

test "each note is either counted or refused by its line, and chances follow the attendance" (
  days: [[Hours; 3]; 2],
  notes: [Note; 24],
) {
  here = attendance_line("2026-11-03", days[1]) + attendance_line("2026-11-02", days[0])
  var text = "# November\n\n", kept = List<Note>()
  for note in notes {
    if is_acceptable(note, kept, days) {
      text.add("{note.line()}\n")
      kept.push(note)
    } else {
      expect refused_lines(here, text + note.line()) == [kept.size + 3]
    }
  }

  seen = parse(text, attendance.parse(here))
  looks = Map.of(kept, note => ((note.is_tuesday, note.hour), note)).values()
  expect seen.size == looks.size
  for a in Kid.all {
    expect times_present(seen, a.name) == looks.count(look => is_here(days, a, look))
    expect times_noted(seen, a.name) == kept.count(note => note.names(a))
    for b in Kid.all {
      counts = tally(seen, a.name, b.name)
      expect counts.chances == looks.count(look => {
        is_here(days, a, look)
          and is_here(days, b, look)
          and kept.any(note => note.is_at_same_time(look) and (note.names(a) or note.names(b)))
      })

      expect counts.together
        == kept.count(note => note.names(a) and note.games[Int(a)] == note.games[Int(b)])
    }
  }
}
