// Catches the mistakes in the two files, for the tests of the modules that read them.
import ./attendance
import ./notes

pub fn caught(read: fn() fails Mistakes) -> List<Mistake> {
  read() catch e { return e.all }
  []
}

// As in the command, the notes are read only if the attendance has no mistakes.
fn caught_in(here: Str, jotted: Str) -> List<Mistake> {
  caught(() => { _ = notes.parse(jotted, attendance.parse(here)) })
}

// Each is written as "2: a name is missing".
pub fn mistakes_in(here: Str, jotted: Str = "") -> List<Text> {
  caught_in(here, jotted).map(each => "{each.line_number}: {each.message}")
}

pub fn refused_lines(here: Str, jotted: Str = "") -> List<Int> {
  caught_in(here, jotted).map(each => each.line_number)
}
