// Writes a month's findings, or an overview, as text. The children who could be overlooked come
// first.
import unicode
import ./overview { Overview }
import ./record { Record }
import ./sociogram { Pair, Sociogram }
import ./wording { Opening }

pub fn write(findings: Sociogram) -> Text {
  opening_lines(wording.month_opening(findings))
    + section("No ties this month", isolated_rows(findings))
    + section("Unknown: too few observations to tell", unknown_rows(findings))
    + section("Groups in which every pair is a tie", group_rows(findings), [:right])
    + section("Children", child_rows(findings), [:left, :right, :right, :right])
    + section("Ties", pair_rows(findings, findings.ties), [:left, :right, :right])
    + section("No longer ties", pair_rows(findings, findings.faded), [:left, :right, :right])
}

fn opening_lines(opening: Opening) -> Text { "{opening.title}\n{opening.details.join("\n")}\n" }

// A section with no rows is left out.
fn section(heading: Str, rows: [List<Text>], alignments: [unicode.Align] = []) -> Text {
  if rows.is_empty() { return "" }
  lines = unicode.format_table(rows, alignments).lines().map(line => "  {line.trim_end()}\n")
  "\n{heading}\n{lines.join("")}"
}

fn isolated_rows(findings: Sociogram) -> List<List<Text>> {
  findings.children.filter(child => child.standing == :isolated).map(child => {
    company = if child.closest is some(playmate) {
      "most often with {playmate.name}, {wording.share(playmate.tally)}"
    } else {
      "always noted alone"
    }

    [child.name, company + unjudged_remark(findings, child.unjudged_ties)]
  })
}

fn unjudged_remark(findings: Sociogram, friends: [Text]) -> Text {
  if friends.is_empty() { return "" }
  noun = if friends.size == 1 { "tie" } else { "ties" }
  "; {wording.previous_month_name(findings)}'s {noun} with {friends.join(", ")} can't be judged"
}

fn unknown_rows(findings: Sociogram) -> List<List<Text>> {
  var rows = List<List<Text>>()
  for child in findings.children {
    if child.standing is :unknown(doubt) {
      rows.push([child.name, wording.why_unknown(child, doubt)])
    }
  }

  rows
}

fn group_rows(findings: Sociogram) -> List<List<Text>> {
  List.filled_by(findings.groups.size, index => ["{index + 1}", wording.members(findings, index)])
}

fn child_rows(findings: Sociogram) -> List<List<Text>> {
  var rows: List<List<Text>> = [["Name", "Here", "Noted", "Ties", "Most often with"]]
  for child in findings.children {
    tie_count = match child.standing {
      :unknown(_) => "unknown"
      :isolated => "0"
      :tied(count) => "{count}"
    }

    closest = child.closest.map(each => "{each.name}, {wording.share(each.tally)}") else ""
    rows.push([child.name, "{child.times_present}", "{child.times_noted}", tie_count, closest])
  }

  rows
}

fn pair_rows(findings: Sociogram, pairs: [Pair]) -> List<List<Text>> {
  pairs.sorted_by(pair => -pair.tally.percent()).map(pair => [
    wording.names(findings, pair),
    wording.share(pair.tally),
    "{pair.tally.percent()}%",
    wording.change(findings, pair),
  ])
}

pub fn write_overview(span: Overview) -> Text {
  ties_heading = "Ties each month (? unknown, - didn't come)"
  opening_lines(wording.overview_opening(span))
    + section("To watch", span.to_watch().map(child => [child.name, wording.remarks(child)]))
    + by_month(ties_heading, span, record => wording.ties_entry(record.standing))
    + by_month("Noted alone", span, record => wording.alone_entry(record))
}

// A table with a row for each child and a column for each month.
fn by_month(heading: Str, span: Overview, entry: fn(Record) -> Text) -> Text {
  var rows: List<List<Text>> = [["Name"] + span.months.map(month => "{month}")]
  for child in span.children {
    rows.push([child.name] + child.records.map(record => entry(record)))
  }

  section(heading, rows, [unicode.Align.left] + List.filled(span.months.size, unicode.Align.right))
}
