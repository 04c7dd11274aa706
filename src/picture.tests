import ./helpers { Game, class_with, date, looks }
import ./ties { Criteria }

test "every child is drawn once, on the rings or as unknown, and so is every tie" (
  games: [Game; 8],
) {
  month = class_with(games)
  svg = draw(month)
  for child in month.children {
    expect svg.count(">{child.name}</text>") == 1
    expect svg.contains("<g class=\"child\"><title>{child.name}:")
      == (child.standing is not :unknown(_))
  }

  for tie in month.ties {
    expect svg.count("<title>{wording.names(month, tie)}: ") == 1
  }

  expect not svg.contains("NaN")
}

fn line_about(svg: Str, words: Str) -> Text {
  svg.lines().first_where(line => line.contains(words)) else panic("no line has {words}")
}

test "a new tie stands out from one that was kept, and from one that may be new" {
  all = looks(["ab c"], "2026-10-30") + looks(["abcd"])
  criteria = Criteria { threshold: 50, minimum: 1 }
  svg = draw(Sociogram(all, ["a", "b", "c", "d"], date("2026-11-01").year_month(), criteria))
  (orange, solid) = (`stroke="#e2560d"`, `stroke-dasharray="none"`)
  styles = ["a and b", "a and c", "a and d"]
    .map(pair => line_about(svg, pair))
    .map(line => (line.contains(orange), line.contains(solid)))
  expect styles == [(false, true), (true, true), (true, false)]
  expect svg.contains("New since October")
}

test "a name can't add markup" {
  month = Sociogram([], ["<b>&co"], date("2026-11-01").year_month(), Criteria {
    threshold: 50,
    minimum: 1,
  })

  expect draw(month).contains("&lt;b&gt;&amp;co")
}

fn outlined_groups(svg: Str) -> List<Text> {
  svg.lines()
    .filter(line => line.starts_with("<path class=\"group\""))
    .map(line => "{line.split_text("<title>").get(1) else ""}".replace("</title></path>", ""))
}

test "a group is outlined only when all of its pairs are ties" {
  games = [(0, 1), (0, 2), (1, 2), (2, 3), (1, 3), (3, 4), (4, 5), (5, 0)]
  svg = draw(class_with(games.map(game => Game { first: game.0, second: game.1 })))
  expect outlined_groups(svg) == ["a, b, c", "b, c, d"]
}

test "the picture says when it has left groups out" {
  var games = List<Game>()
  for first in 0..9 {
    for second in 0..9 {
      if first % 3 != second % 3 { games.push(Game { first, second }) }
    }
  }

  svg = draw(class_with(games))
  expect outlined_groups(svg).size == 8
  expect svg.contains("The report has 19 more groups.")
}

test "a class in which everyone is unknown isn't shown as having no ties" {
  svg = draw(class_with([]))
  expect svg.contains("Too few observations to place anyone yet") and not svg.contains("no ties")
}
