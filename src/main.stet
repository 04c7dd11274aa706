// The command: it reads the two files, prints the report and saves the picture.
import cli
import io
import time
import ./attendance
import ./entries { Mistakes }
import ./notes
import ./picture
import ./report
import ./sociogram { Sociogram }
import ./ties { Criteria }

// Finds who plays with whom in one month of teachers' notes, allowing for absences.
data Options {
  attendance: cli.File,          // lines such as: 2026-11-02 Alder, Birch, Fern (until 12:00)
  notes: cli.File,               // lines such as: 2026-11-02 9:30 Alder, Birch / Fern
  svg: cli.File?,                // where to save the picture
  month: time.YearMonth?,        // the month to show, if not the latest in the notes
  threshold: ties.Percent = 25,  // how much of a pair's chances it takes to make a tie
  minimum: ties.Minimum = 5,     // how many observations it takes to judge a child or a pair
}

Options is cli.Cli {
  attendance as "ATTENDANCE",
  notes as "NOTES",
  svg as "--svg FILE",
  month as "--month YYYY-MM",
  threshold as "--threshold PERCENT",
  minimum as "--min-observations N"
}

table Trouble | exit_code: u8 {
  bad_input   | 1
  bad_option  | 2
  cannot_read | 2
  cannot_save | 3
}

type Failure { trouble: Trouble, messages: List<Text> }

fn parse_file<T: Owned>(file: cli.File, parse: fn(Str) -> T fails Mistakes) -> T {
  contents = io.read(file.path()) catch e {
    fail Failure { trouble: :cannot_read, messages: [e.unquoted()] }
  }

  parse(entries.decode(contents)) catch mistakes {
    messages = mistakes.all.map(each => "{file.text()}:{each.line_number}: {each.message}")
    fail Failure { trouble: :bad_input, messages }
  }
}

fn study(options: Options) -> Sociogram {
  register = parse_file(options.attendance, text => attendance.parse(text))
  observations = parse_file(options.notes, text => notes.parse(text, register))

  latest = observations.map(each => each.date.year_month()).max()
  month = options.month
    else latest
    else fail Failure { trouble: :bad_input, messages: ["the notes have no observations"] }
  if register.roster([month]).is_empty() {
    fail Failure { trouble: :bad_input, messages: ["the attendance has no days in {month}"] }
  }

  // A child who came last month and has been away since is still on the roster, as unknown.
  roster = register.roster([month, month.plus_months(-1) else month])
  criteria = Criteria { threshold: options.threshold, minimum: options.minimum }
  Sociogram(observations, roster, month, criteria)
}

fn save_picture(month: Sociogram, file: cli.File, inputs: [cli.File]) {
  for input in inputs {
    if io.is_same_file(file.path(), input.path()) {
      fail Failure {
        trouble: :bad_option,
        messages: ["the picture would overwrite {input.text()}"],
      }
    }
  }

  io.save_or_print(file.path(), add => add(picture.draw(month)))
}

fn run(options: Options) {
  month = study(options)
  if options.svg is some(file) {
    save_picture(month, file, [options.attendance, options.notes]) catch io.Error(e) {
      fail Failure { trouble: :cannot_save, messages: [e.unquoted()] }
    }
  }

  io.with_stdout(add => add(report.write(month))) catch e {
    fail Failure { trouble: :cannot_save, messages: ["the report is incomplete: {e.unquoted()}"] }
  }
}

fn main() -> u8 {
  options = cli.read<Options>("playmates") catch e { return cli.report(e) }
  run(options) catch failure {
    for message in failure.messages { io.print_error("playmates: {message}") }
    return failure.trouble.exit_code
  }

  0
}
