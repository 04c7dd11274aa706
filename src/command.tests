// Runs the real main on a simulated machine, for main.tests and the files named after it.
import server/scenarios { CommandResult, run_command }
import ./main

// The machine has just these two files, which are called "here" and "notes".
pub fn with_files(here: Str, jotted: Str, scene: fn()) {
  files = [("here", here.bytes), ("notes", jotted.bytes)]
  scenarios.run(main.main, autostart: false, files: files, scene)
}

// Runs the command once, on a machine of its own.
pub fn run_on(here: Str, jotted: Str, options: Str = "") -> CommandResult {
  var outcome: CommandResult? = none
  with_files(here, jotted, () => { outcome = run_command("here notes {options}") })
  outcome else panic("the command was run")
}

pub fn refusal(exit_code: u8, messages: [Str]) -> CommandResult {
  CommandResult { exit_code, stderr: messages.map(message => "playmates: {message}\n").join("") }
}

// The same lines for each of these dates.
pub fn daily(dates: [Str], lines: [Str]) -> Text {
  dates.flat_map(date => lines.map(line => "{date} {line}\n")).join("")
}

pub const october_week = ["2026-10-05", "2026-10-06", "2026-10-07", "2026-10-08", "2026-10-09"]
pub const november_week = ["2026-11-02", "2026-11-03", "2026-11-04", "2026-11-05", "2026-11-06"]

// Two months of a small class, for the tests that need no particular one.
pub const usual_attendance = """
  2026-10-29 Alder, Birch, Clover, Moss, Wren
  2026-11-02 Alder, Birch, Clover, Fern (until 10:00), Moss, Wren
  # Birch has a cold.
  2026-11-03 Alder, Clover, Moss, Wren
  """

pub const usual_notes = """
  2026-10-29 9:30 Alder, Birch / Clover, Moss
  2026-10-29 11:00 Alder, Birch / Clover, Moss
  2026-11-02 9:30 Alder, Birch, Clover / Fern / Moss
  2026-11-02 11:00 Alder, Birch / Clover / Moss
  2026-11-03 9:30 Alder, Clover / Moss
  2026-11-03 11:00 Alder, Moss / Clover
  """
