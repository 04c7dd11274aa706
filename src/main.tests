// The command's options, and how it saves and prints. The rest of its tests are in files of their
// own, by subject: main_files, main_month, main_overview, main_to_watch and main_leaving.
import server/scenarios { CommandResult, run_command, start_command }
import ./command { refusal, run_on, usual_attendance, usual_notes, with_files }
import ./helpers

const sample_attendance: Str = embed "../sample/attendance.txt"
const sample_notes: Str = embed "../sample/notes.txt"

// The tests of the picture and the report start from the findings, so this joins them to the
// command.
test "the picture and the report both show the findings that the options ask for" with scenarios {
  (options, shown, threshold, minimum) = each(
    ("", "2026-11", 25, 5),
    ("--threshold 10 --min-observations 20", "2026-11", 10, 20),
    ("--month 2026-10 --threshold 40", "2026-10", 40, 5),
  )
  register = attendance.parse(sample_attendance)
  month = helpers.year_month(shown)
  roster = register.roster([helpers.year_month("2026-10"), month])
  findings =
    Sociogram(notes.parse(sample_notes, register), roster, month, Criteria { threshold, minimum })

  with_files(sample_attendance, sample_notes, () => {
    scenarios.write_file("out.svg", "An older and longer picture. ".repeat(5000))
    expect run_command("here notes --svg out.svg {options}")
      == CommandResult { stdout: report.write(findings) }
    expect scenarios.read_file("out.svg") == picture.draw(findings)
  })
}

test "options outside their ranges are refused" with scenarios {
  option = each("--threshold 0", "--threshold 101", "--min-observations 0", "--month 2026-13")
  expect run_on(usual_attendance, usual_notes, option).exit_code == 2
}

test "saves the picture, but never over one of the inputs" with scenarios {
  with_files(usual_attendance, usual_notes, () => {
    expect run_command("here notes --svg out.svg") == run_command("here notes")
    expect (scenarios.read_file("out.svg") else "").ends_with("</svg>\n")
    expect run_command("here notes --svg ./notes")
      == refusal(2, ["the picture would overwrite notes"])
    expect run_command("here notes --svg here") == refusal(2, ["the picture would overwrite here"])
    expect scenarios.read_file("notes") == usual_notes
    expect run_command("here notes --svg lost/out.svg").exit_code == 3
  })
}

test "a reader that goes away ends the tool with 141" with scenarios {
  with_files(usual_attendance, usual_notes, () => {
    process = start_command("here notes")
    process.close_output()
    expect process.wait_for_exit(1m) == 141
  })
}
