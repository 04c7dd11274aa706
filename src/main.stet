// The command: it reads the two files, prints the report and saves the picture.
import cli
import io
import time
import ./attendance { Attendance }
import ./chart
import ./entries
import ./mistakes { Mistakes }
import ./notes
import ./observation { Observation }
import ./overview { Overview }
import ./picture
import ./report
import ./sociogram { Sociogram }
import ./ties { Criteria }

// Finds who plays with whom in one month of teachers' notes, allowing for absences.
data Options {
  attendance: cli.File,          // lines such as: 2026-11-02 Alder, Birch, Fern (until 12:00)
  notes: cli.File,               // lines such as: 2026-11-02 9:30 Alder, Birch / Fern
  svg: cli.File?,                // where to save the picture
  month: time.YearMonth?,        // the month to show, if not the latest in the notes
  since: time.YearMonth?,        // show an overview, from this month to that one
  threshold: ties.Percent = 25,  // how much of a pair's chances it takes to make a tie
  minimum: ties.Minimum = 5,     // how many observations it takes to judge a child or a pair
}

Options is cli.Cli {
  attendance as "ATTENDANCE",
  notes as "NOTES",
  svg as "--svg FILE",
  month as "--month YYYY-MM",
  since as "--since YYYY-MM",
  threshold as "--threshold PERCENT",
  minimum as "--min-observations N"
}

table Trouble | exit_code: u8 {
  bad_input   | 1
  bad_option  | 2
  cannot_read | 2
  cannot_save | 3
}

type Failure { trouble: Trouble, messages: List<Text> }

fn parse_file<T: Owned>(file: cli.File, parse: fn(Str) -> T fails Mistakes) -> T {
  contents = io.read(file.path()) catch e {
    fail Failure { trouble: :cannot_read, messages: [e.unquoted()] }
  }

  parse(entries.decode(contents)) catch mistakes {
    messages = mistakes.all.map(each => "{file.text()}:{each.line_number}: {each.message}")
    fail Failure { trouble: :bad_input, messages }
  }
}

fn month_to_show(
  chosen: time.YearMonth?,
  register: Attendance,
  observations: [Observation],
) -> time.YearMonth {
  latest = observations.map(each => each.date.year_month()).max()
  month = chosen
    else latest
    else fail Failure { trouble: :bad_input, messages: ["the notes have no observations"] }
  if register.roster([month]).is_empty() {
    fail Failure { trouble: :bad_input, messages: ["the attendance has no days in {month}"] }
  }

  month
}

fn protect_inputs(options: Options) {
  file = options.svg else return
  for input in [options.attendance, options.notes] {
    is_input = io.is_same_file(file.path(), input.path()) catch e {
      fail Failure { trouble: :cannot_save, messages: [e.unquoted()] }
    }

    if is_input {
      fail Failure {
        trouble: :bad_option,
        messages: ["the picture would overwrite {input.text()}"],
      }
    }
  }
}

fn save_picture_if_asked(options: Options, draw: fn() -> Text) {
  file = options.svg else return
  io.save_or_print(file.path(), add => add(draw())) catch e {
    fail Failure { trouble: :cannot_save, messages: [e.unquoted()] }
  }
}

fn print_report(text: Str) {
  io.with_stdout(add => add(text)) catch e {
    fail Failure { trouble: :cannot_save, messages: ["the report is incomplete: {e.unquoted()}"] }
  }
}

fn run(options: Options) {
  register = parse_file(options.attendance, text => attendance.parse(text))
  observations = parse_file(options.notes, text => notes.parse(text, register))
  month = month_to_show(options.month, register, observations)
  protect_inputs(options)

  criteria = Criteria { threshold: options.threshold, minimum: options.minimum }
  if options.since is some(since) {
    if since > month {
      fail Failure {
        trouble: :bad_option,
        messages: ["--since {since} is later than the last month, {month}"],
      }
    }

    span = Overview(observations, register, register.months_from(since, month), criteria)
    save_picture_if_asked(options, () => chart.draw(span))
    print_report(report.write_overview(span))
  } else {
    findings = Sociogram(observations, register.report_roster(month), month, criteria)
    save_picture_if_asked(options, () => picture.draw(findings))
    print_report(report.write(findings))
  }
}

fn main() -> u8 {
  options = cli.read<Options>("playmates") catch e { return cli.report(e) }
  run(options) catch failure {
    for message in failure.messages { io.print_error("playmates: {message}") }
    return failure.trouble.exit_code
  }

  0
}
