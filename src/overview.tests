// Compares the printed overview with a plain reading of the rules. The model takes the ties from
// each month's own printed report, and counts the rest in the looks that were made up.
import unicode
import ./helpers { rows_under }
import ./notes
import ./report
import ./sociogram { Sociogram }
import ./years { MonthOfPlay, Year }

// A month of the span, with its own report.
data Reported { play: MonthOfPlay, printed: Text }

fn monthly_reports(year: Year) -> List<Reported> {
  (register_text, notes_text) = year.files()
  register = attendance.parse(register_text)
  all = notes.parse(notes_text, register)
  year.months.filter(play => year.since <= play.month and play.month <= year.last).map(play => {
    findings = Sociogram(all, register.report_roster(play.month), play.month, year.criteria)
    Reported { play, printed: report.write(findings) }
  })
}

fn Reported.ties(self, child: Str) -> Text {
  if not @play.came.has(child) { return "-" }
  row = rows_under(@printed, "Children").first_where(each => each.starts_with("{child} | "))
  count = (row else "").split_text(" | ").get(3) else panic("{child} isn't in the report")
  if count == "unknown" { "?" } else { count }
}

fn Reported.are_tied(self, a: Str, b: Str) -> Bool {
  rows_under(@printed, "Ties")
    .any(row => row.starts_with("{a} and {b} | ") or row.starts_with("{b} and {a} | "))
}

fn Reported.here(self, child: Str) -> Int { @play.looks.count(look => look.here.has(child)) }

fn Reported.games(self, child: Str) -> List<List<Text>> {
  @play.looks.flat_map(look => look.games.filter(game => game.has(child)))
}

fn Reported.alone(self, child: Str) -> Int { @games(child).count(game => game.size == 1) }

// The number of months with no ties, and the remarks. Each month may overwrite what's been found.
fn plain_remarks(span: [Reported], child: Str, everyone: [Text], minimum: Int) -> (Int, Text) {
  var never_judged = "never judged", no_ties = List<Text>(), last_tie = ""
  var alone = "", unnoted = "", last_here = "", months_away = 0
  var thin_months = List<Text>(), thin_noted = 0, thin_apart = 0
  for each in span {
    (month, entry) = (each.play.month, each.ties(child))
    months_away = if entry == "-" { months_away + 1 } else { 0 }
    if entry == "-" { continue }
    last_here = if month == span[span.size - 1].play.month { "" } else { "last here in {month}" }
    if entry != "?" { never_judged = "" }
    if entry == "0" {
      no_ties.push("{month}")
    } else if entry != "?" {
      no_ties.clear()
      friends = everyone.filter(other => each.are_tied(child, other)).join(", ")
      last_tie = "last {if entry == "1" { "tie" } else { "ties" }} with {friends} in {month}"
    }

    (here, noted, apart) = (each.here(child), each.games(child).size, each.alone(child))
    if noted >= minimum {
      alone = if apart >= noted - apart { "alone {apart} of {noted} in {month}" } else { "" }
      thin_months.clear()
      thin_noted = 0
      thin_apart = 0
    } else if noted > 0 {
      thin_months.push("{month}")
      thin_noted += noted
      thin_apart += apart
    }

    if here >= minimum {
      unnoted = if noted < minimum { "noted {noted} of {here} in {month}" } else { "" }
    }
  }

  if thin_noted >= minimum and thin_apart >= thin_noted - thin_apart {
    alone = "alone {thin_apart} of {thin_noted} in {thin_months.join(", ")}"
  }

  if months_away >= 2 and never_judged.is_empty() and no_ties.is_empty() { return (0, "") }

  var remarks: List<Text> = [never_judged]
  if not no_ties.is_empty() {
    remarks.extend(["no ties in {no_ties.join(", ")}", last_tie])
  }

  remarks.extend([alone, unnoted])
  if remarks.any(remark => not remark.is_empty()) { remarks.push(last_here) }
  (no_ties.size, remarks.filter(remark => not remark.is_empty()).join("; "))
}

fn expect_plain_reading(year: Year) {
  printed = report.write_overview(year.overview())
  span = monthly_reports(year)
  everyone =
    Set.of(span.flat_map(each => each.play.came)).keys().sorted_by(name => unicode.lower(name))
  header = "Name | {span.map(each => "{each.play.month}").join(" | ")}"

  expect rows_under(printed, "Ties each month (? unknown, - didn't come)")
    == [header]
      + everyone.map(child => "{child} | {span.map(each => each.ties(child)).join(" | ")}")
  expect rows_under(printed, "Noted alone")
    == [header] + everyone.map(child => {
      cells = span.map(each => {
        if each.play.came.has(child) {
          "{each.alone(child)} of {each.games(child).size}"
        } else {
          "-"
        }
      })

      "{child} | {cells.join(" | ")}"
    })

  found = everyone.map(child => plain_remarks(span, child, everyone, year.criteria.minimum))
  var to_watch = List<Text>()
  for count in reverse 0..=span.size {
    for at, (without_ties, remarks) in found {
      if without_ties == count and not remarks.is_empty() {
        to_watch.push("{everyone[at]} | {remarks}")
      }
    }
  }

  expect rows_under(printed, "To watch") == to_watch
}

test "the overviews of the usual years match a plain reading of the rules" {
  expect_plain_reading(years.from_seed(each(0..years.usual_count)))
}

test "so does the overview of any year" (seed: u32) { expect_plain_reading(years.from_seed(seed)) }
