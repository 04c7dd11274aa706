// These read the chart back by where things are drawn, and compare it with the printed overview.
import random
import time
import ./helpers { rows_under, year_month }
import ./report
import ./svg { Bounds, Label, Page, Rect }
import ./ties { Criteria }
import ./years { Look, MonthOfPlay, Year }

data Cell { box: Rect, label: Label }

// The boxes that are level with each other, from the top down. The first row is the key.
fn rows_of(page: Page) -> List<List<Cell>> {
  cells = page.rects.sorted_by(box => (box.bounds.low.y, box.bounds.low.x)).map(box => {
    [label] =
      page.labels.filter(each => box.bounds.holds(each.at)) else panic("a cell has one entry")
    expect label.layer > box.layer and label.bounds().corners().all(at => box.bounds.holds(at))
    Cell { box, label }
  })

  cells.chunks_by(cell => cell.box.bounds.low.y).map(row => row.list())
}

fn labels_in(page: Page, left: F64, top: F64, right: F64, bottom: F64) -> List<Text> {
  area = Bounds { low: vec2(left, top), high: vec2(right, bottom) }
  page.labels
    .filter(label => area.holds(label.at))
    .sorted_by(label => (label.at.y, label.at.x))
    .map(label => label.text)
}

// Each child's row as "name | entry | entry | remarks", with the remarks down to the next row.
pub fn read_grid(page: Page) -> List<Text> {
  grid = rows_of(page)[1..]
  List.filled_by(grid.size, at => {
    (first, last) = (grid[at][0].box.bounds, grid[at][grid[at].size - 1].box.bounds)
    end = grid.get(at + 1).map(next => next[0].box.bounds.low.y) else page.size.y
    name = labels_in(page, 0.0, first.low.y, first.low.x, end).join(" ")
    remarks = labels_in(page, last.high.x, first.low.y, page.size.x, end).join(" ")
    "{name} | {grid[at].map(cell => cell.label.text).join(" | ")} | {remarks}"
  })
}

fn expect_same_as_printed(page: Page, printed: Str) {
  rows = rows_of(page)
  key = rows[0][0].box.bounds
  expect labels_in(page, 0.0, 0.0, page.size.x, key.low.y)
    == printed.lines()[..3].map(line => "{line}")

  counts = rows_under(printed, "Ties each month (? unknown, - didn't come)")
  for row in rows[1..] {
    months = row.flat_map(cell => {
      labels_in(
        page,
        cell.box.bounds.low.x,
        key.high.y,
        cell.box.bounds.high.x,
        rows[1][0].box.bounds.low.y,
      )
    })

    expect "Name | {months.join(" | ")}" == counts[0]
  }

  var others = counts[1..].list(), watched = List<Text>()
  for row in rows_under(printed, "To watch") {
    (name, some(remarks)) = row.cut_text(" | ") else panic("{row} has no remarks")
    at = others.find_where(each => each.starts_with("{name} | ")) else panic("{name} has no row")
    watched.push("{others.remove(at)} | {remarks}")
  }

  expect read_grid(page) == watched + others.map(row => "{row} | ")
  expect page.labels.any(label => label.text == "To watch") == not watched.is_empty()
}

// The relative luminance of a color such as #c62828, from 0 for black to 1 for white.
fn lightness(color: Str) -> F64 {
  [(1, 0.2126), (3, 0.7152), (5, 0.0722)].sum(((at, weight)) => {
    level = color[at..at + 2].parse_digits(16) else panic("{color} isn't a color")
    weight * (F64(level) / 255.0).pow(2.2)
  })
}

fn contrast(first: Str, second: Str) -> F64 {
  (a, b) = (lightness(first) + 0.05, lightness(second) + 0.05)
  max(a, b) / min(a, b)
}

fn Cell.fill(self) -> Text { @box.style.get("fill") }

fn Cell.looks(self) -> List<Text> {
  ["fill", "stroke", "stroke-width", "stroke-dasharray"].map(name => @box.style.get(name))
}

fn expect_true_shades(page: Page) {
  rows = rows_of(page)
  key = rows[0]
  meanings = key.map(cell => {
    edge = cell.box.bounds.high
    labels_in(page, edge.x, cell.box.bounds.low.y, edge.x + 10.0, edge.y).join(" ")
  })

  expect meanings == [
    "No ties",
    "One tie",
    "Darker for more ties",
    "Unknown: too few observations",
    "Didn't come",
  ]
  expect [0, 1, 3, 4].map(at => key[at].label.text) == ["0", "1", "?", "-"]

  // Cells look alike just when they say the same, so the key's samples stand for all of them.
  kinds = Map.of(rows.flatten(), cell => (cell.label.text, cell))
  expect rows.flatten().all(cell => kinds.get(cell.label.text)?.looks() == cell.looks())
  expect Set.of(kinds.values().map(cell => cell.fill())).size == kinds.size

  for entry, cell in kinds {
    expect contrast(cell.fill(), cell.label.style.get("fill")) >= 4.5
    expect entry == "0" or 2.0 * contrast(cell.fill(), paper) < contrast(key[0].fill(), paper)
    for other_entry, other in kinds {
      if entry.to_int() is some(fewer) and other_entry.to_int() is some(more) and 0 < fewer < more {
        expect lightness(other.fill()) < lightness(cell.fill())
      }
    }
  }
}

fn overlap(a: Bounds, b: Bounds) -> Bool {
  a.low.x < b.high.x and b.low.x < a.high.x and a.low.y < b.high.y and b.low.y < a.high.y
}

// Each entry is inside its cell, so it's enough to keep the cells and the other text apart.
fn expect_all_clear(page: Page) {
  expect page.circles.is_empty() and page.lines.is_empty()
  loose = page.labels.filter(label => not page.rects.any(box => box.bounds.holds(label.at)))
  areas = page.rects.map(box => box.bounds) + loose.map(label => label.bounds())
  sheet = Bounds { low: vec2(0.0, 0.0), high: page.size }
  for at, area in areas {
    expect sheet.holds(area.low) and sheet.holds(area.high)
    expect areas[..at].filter(other => overlap(area, other)) == []
  }
}

fn expect_true_chart(year: Year) {
  span = year.overview()
  page = svg.read(draw(span))
  expect_same_as_printed(page, report.write_overview(span))
  expect_true_shades(page)
  expect_all_clear(page)
}

test "the chart of any year shows its overview" (seed: u32) {
  expect_true_chart(years.from_seed(seed))
}

fn year_of(months: [MonthOfPlay], minimum: ties.Minimum = 1) -> Year {
  (since, last) = (months[0].month, months[months.size - 1].month)
  Year { months, since, last, criteria: Criteria { threshold: 1, minimum } }
}

const calendar = year_month("2026-09").through(year_month("2027-08"))

// Two children play together if their positions add up to enough, which gives every count of ties.
fn staircase(month: time.YearMonth, came: [Text]) -> MonthOfPlay {
  looks = List.filled_by(came.size / 2, at => Look {
    here: came,
    games: [[came[at]] + came[came.size - 1 - at..]],
  })

  MonthOfPlay { month, came, looks }
}

fn all_alone(month: time.YearMonth, came: [Text]) -> MonthOfPlay {
  MonthOfPlay { month, came, looks: [Look { here: came, games: came.map(child => [child]) }] }
}

test "so does that of 40 children with long names and long remarks, over 12 months" {
  roster = List.filled_by(40, at => "Wilhelmina Rumpelstiltskin-MEADOWSWEET of the Wood {at}")
  var rng = random.new(1)
  year = year_of(
    calendar[..3].map(month => years.make_up_month(edit rng, month, roster))
      + [staircase(calendar[3], roster)]
      + calendar[4..].map(month => all_alone(month, roster[10..]))
  )
  expect year.overview().to_watch().any(child => child.last_friends.size == 39)
  expect_true_chart(year)
}

test "names made of any one letter fit, however wide it is" {
  letters =
    svg.glyphs.flat_map(glyph => glyph.1.char_list()).filter(c => not " ,/:()".contains("{c}"))
  word = "{each(letters)}".repeat(90)
  came: List<Text> = ["{word}1", "{word}2"]
  expect_true_chart(year_of([staircase(calendar[0], came), all_alone(calendar[1], came)]))
}

test "the opening lines fit a chart of one child and one month" {
  expect_true_chart(
    year_of([MonthOfPlay { month: calendar[0], came: ["I"], looks: [] }], Int.max_value())
  )
}

test "a child who is taken off the list to watch goes among the others, with no remarks" {
  (everyone, others): (List<Text>, List<Text>) =
    (["Ash", "Birch", "Fern", "Moss"], ["Ash", "Fern", "Moss"])
  together = Look { here: everyone, games: [everyone] }
  birch_alone = Look { here: everyone, games: [others, ["Birch"]] }
  first = MonthOfPlay { month: calendar[0], came: everyone, looks: [together, birch_alone] }
  second = MonthOfPlay { month: calendar[1], came: others, looks: [] }
  moss_alone = Look { here: others, games: [["Ash", "Fern"], ["Moss"]] }
  third = MonthOfPlay { month: calendar[2], came: others, looks: [moss_alone] }

  expect read_grid(svg.read(draw(year_of([first, second]).overview())))[0]
    == "Birch | 3 | - | alone 1 of 2 in 2026-09; last here in 2026-09"
  expect read_grid(svg.read(draw(year_of([first, second, third]).overview())))[1..]
    == ["Ash | 3 | ? | 1 | ", "Birch | 3 | - | - | ", "Fern | 3 | ? | 1 | "]

  // With Birch off it and Moss not yet on it, there's no list, and so no heading.
  nobody = year_of([first, second, MonthOfPlay { ..third, looks: [] }])
  expect nobody.overview().to_watch().is_empty()
  expect_true_chart(nobody)
}
