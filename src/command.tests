// Runs the real main on a simulated machine, for main.tests and the files named after it.
import server/scenarios { CommandResult, run_command }
import ./main

// The machine has just these two files, which are called "here" and "notes".
pub fn with_files(here: Str, jotted: Str, scene: fn()) {
  files = [("here", here.bytes), ("notes", jotted.bytes)]
  scenarios.run(main.main, autostart: false, files: files, scene)
}

// Runs the command once, on a machine of its own.
pub fn run_on(here: Str, jotted: Str, options: Str = "") -> CommandResult {
  var outcome: CommandResult? = none
  with_files(here, jotted, () => { outcome = run_command("here notes {options}") })
  outcome else panic("the command was run")
}

pub fn refusal(exit_code: u8, messages: [Str]) -> CommandResult {
  CommandResult { exit_code, stderr: messages.map(message => "playmates: {message}\n").join("") }
}

// A run that prints November 2026's opening lines, and then these sections. Those lines are spelled
// out here, and don't come from `wording`, so that a slip in it can't change both.
pub fn november_report(
  sections: Str,
  observations: Int,
  in_october: Int = 0,
  threshold: Int = 25,
  minimum: Int = 5,
) -> CommandResult {
  comparison = if in_october == 0 {
    "October has no notes to compare with."
  } else {
    "Compared with {in_october} observations in October."
  }

  stdout = """
    Playmate circles, November 2026
    {observations} observations. A tie is a pair who played together in at least {threshold}% of their chances.
    It takes {minimum} observations to judge a child or a pair. {comparison}

    {sections}
    """
  CommandResult { stdout }
}

// The same for an overview, whose span is written as "October 2026 to November 2026".
pub fn overview_of(
  span: Str,
  sections: Str,
  threshold: Int = 25,
  minimum: Int = 5,
) -> CommandResult {
  stdout = """
    Playmate circles, {span}
    A tie is a pair who played together in at least {threshold}% of their chances.
    It takes {minimum} observations to judge a child or a pair.

    {sections}
    """
  CommandResult { stdout }
}

// The same lines for each of these dates.
pub fn daily(dates: [Str], lines: [Str]) -> Text {
  dates.flat_map(date => lines.map(line => "{date} {line}\n")).join("")
}

pub const october_week = ["2026-10-05", "2026-10-06", "2026-10-07", "2026-10-08", "2026-10-09"]
pub const november_week = ["2026-11-02", "2026-11-03", "2026-11-04", "2026-11-05", "2026-11-06"]

// Two months of a small class, for the tests that need no particular one.
pub const usual_attendance = """
  2026-10-29 Alder, Birch, Clover, Moss, Wren
  2026-11-02 Alder, Birch, Clover, Fern (until 10:00), Moss, Wren
  # Birch has a cold.
  2026-11-03 Alder, Clover, Moss, Wren
  """

pub const usual_notes = """
  2026-10-29 9:30 Alder, Birch / Clover, Moss
  2026-10-29 11:00 Alder, Birch / Clover, Moss
  2026-11-02 9:30 Alder, Birch, Clover / Fern / Moss
  2026-11-02 11:00 Alder, Birch / Clover / Moss
  2026-11-03 9:30 Alder, Clover / Moss
  2026-11-03 11:00 Alder, Moss / Clover
  """
