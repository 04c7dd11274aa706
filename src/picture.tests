// These read the saved picture back as the staff would, and compare it with the findings.
import random
import ./classes
import ./helpers { Game, class_with, date, lettered, looks, november, year_month }
import ./drawing { Disc, Drawing }
import ./observation { Activity, Observation }
import ./sociogram { Child }
import ./svg
import ./ties { Criteria }

fn child_in(findings: Sociogram, disc: Disc) -> Child {
  findings.children.first_where(child => child.name == disc.name) else panic("who is {disc.name}?")
}

fn expect_everyone_once(findings: Sociogram, shown: Drawing) {
  known = findings.children.filter(child => child.standing is not :unknown(_))
  expect shown.discs.map(disc => disc.name).sorted() == known.map(child => child.name).sorted()
  for disc in shown.discs {
    child = child_in(findings, disc)
    expect disc.circle.style.get("title")
      == "{child.name}: here for {child.times_present}, noted in {child.times_noted}"
    for other in shown.discs.filter(other => other.name != disc.name) {
      expect other.circle.radius == disc.circle.radius
      expect (other.circle.center - disc.circle.center).length() > 2.0 * disc.circle.radius
    }
  }

  expect shown.wedges().sorted() == known.map(child => child.name).sorted()

  unknown = findings.children.filter(child => child.standing is :unknown(_))
  symbols = shown.page.circles.filter(circle => circle.style.get("class") == "unknown")
  expect symbols.map(symbol => shown.entry_beside(symbol.center).text)
    == unknown.map(child => child.name)
  for at, symbol in symbols {
    :unknown(doubt) = unknown[at].standing else panic("these are unknown")
    expect shown.heading_over(symbol.center) == "Unknown: too few observations"
    expect shown.entry_beside(symbol.center).detail == wording.why_unknown(unknown[at], doubt)
  }
}

// Nothing is cut off by the edge of the page, and the column stays clear of the rings.
fn expect_all_in_view(shown: Drawing) {
  var points = shown.page.lines.flat_map(line => line.strokes.flat_map(stroke => stroke))
  for circle in shown.page.circles {
    corner = vec2(circle.radius, circle.radius)
    points.extend([circle.center - corner, circle.center + corner])
  }

  for label in shown.page.labels {
    points.extend(label.bounds().corners())
    if label.style.get("text-anchor") != "middle" {
      expect shown.rings.all(ring => (label.at - shown.center).length() > ring.outer)
    }
  }

  size = shown.page.size
  expect points.filter(point => not (0.0 < point.x < size.x and 0.0 < point.y < size.y)) == []
}

test "each child is in view once, in a disc of their own or listed as unknown" {
  findings = classes.from_seed(each(0..classes.usual_count))
  shown = Drawing(draw(findings))
  expect_everyone_once(findings, shown)
  expect_all_in_view(shown)
}

test "every child is named once, and every tie is drawn, whoever plays with whom" (
  games: [Game; 8],
) {
  findings = class_with(games)
  shown = Drawing(draw(findings))
  expect_everyone_once(findings, shown)
  expect_true_ties(findings, shown)
  for child in findings.children {
    expect shown.page.labels.count(label => label.text == child.name) == 1
  }
}

test "a name can't add markup" {
  findings = november([], ["<b>&co"])
  expect_everyone_once(findings, Drawing(draw(findings)))
}

test "a class in which everyone is unknown isn't shown as having no ties" {
  words = Drawing(draw(class_with([]))).words()
  expect words.contains("Too few observations to place anyone yet")
    and not words.contains("no ties")
}

// The fewest and the most ties that a ring's label stands for.
fn range_of(label: Str) -> (Int, Int) {
  if label == "no ties" { return (0, 0) }
  match label.replace("–", " ").words().map(word => word.to_int()) {
    [some(count), none] => (count, count)
    [some(fewest), some(most), none] => (fewest, most)
    else => panic("a ring is labeled {label}")
  }
}

fn expect_true_rings(findings: Sociogram, shown: Drawing) {
  // From the outside in, the labels count up from none, and no number is on two rings.
  var next = 0
  for ring in shown.rings {
    (fewest, most) = range_of(ring.label)
    expect fewest == next and most >= fewest
    next = most + 1
  }

  expect shown.rings.size <= 5
  for disc in shown.discs {
    count = child_in(findings, disc).standing.tie_count()
    (fewest, most) = range_of(shown.ring_under(disc)?.label else "nothing under {disc.name}")
    expect fewest <= count <= most
    for other in shown.discs {
      // Coordinates are rounded to a tenth of a pixel.
      if count >= child_in(findings, other).standing.tie_count() {
        expect shown.distance(disc) < shown.distance(other) + 0.15
      }
    }
  }
}

test "each disc is on the ring that's labeled with its ties, and more ties are never farther out" {
  findings = classes.from_seed(each(0..classes.usual_count))
  expect_true_rings(findings, Drawing(draw(findings)))
}

// What the key and the tooltip should say of a tie in November.
fn words_for(tie: Pair) -> (Text, Text) {
  match tie.change {
    :kept => ("Also a tie in October", "")
    :new =>
      ("New since October", " new ({tie.previous.together} of {tie.previous.chances} in October)")
    :perhaps_new => ("Perhaps new", " perhaps new (too few observations in October)")
    :not_compared => ("Plays together", "")
    :faded => panic("that's no longer a tie")
  }
}

fn expect_true_ties(findings: Sociogram, shown: Drawing) {
  lines = shown.ties()
  expect lines.size == findings.ties.size

  var widths = List<(Int, F64)>()
  for tie in findings.ties {
    (first, second) = (findings.children[tie.first].name, findings.children[tie.second].name)
    joining = lines.filter(line => shown.children_joined_by(line) == [first, second].sorted())
    [line] = joining else panic("{joining.size} lines join {first} and {second}")
    (meaning, remark) = words_for(tie)
    expect shown.meanings_of(line) == [meaning]
    expect line.style.get("title")
      == "{first} and {second}: {tie.tally.together} of {tie.tally.chances}{remark}"
    expect (line.style.get("stroke") == "#e2560d") == (tie.change is :new | :perhaps_new)
    expect line.style.get("fill") == "none"
    widths.push((tie.tally.percent(), line.style.number("stroke-width")))
  }

  // A width is rounded too, so shares that are one point apart may look alike.
  for (share, width) in widths {
    expect widths.all(
      ((other_share, other_width)) => other_share < share + 2 or other_width > width
    )
  }
}

test "each tie is a line between its two children, in the style that the key gives for it" {
  findings = classes.from_seed(each(0..classes.usual_count))
  expect_true_ties(findings, Drawing(draw(findings)))
}

test "a new tie is orange and solid, unlike one that was kept or one that may be new" {
  all = looks(["ab c"], "2026-10-30") + looks(["abcd"])
  shown = Drawing(draw(november(all, lettered("abcd"), Criteria { threshold: 50, minimum: 1 })))
  styles = Map.of(shown.ties(), line => {
    is_orange = line.style.get("stroke") == "#e2560d"
    is_solid = line.style.get("stroke-dasharray") == "none"
    (
      shown.children_joined_by(line).join(""),
      (shown.meanings_of(line).join(""), is_orange, is_solid),
    )
  })

  expect styles.get("ab") == ("Also a tie in October", false, true)
  expect styles.get("ac") == ("New since October", true, true)
  expect styles.get("ad") == ("Perhaps new", true, false)
}

test "the picture doesn't speak of new ties when there's no month to compare with" {
  words = Drawing(draw(class_with([Game { first: 0, second: 1 }]))).words()
  expect not words.lower_ascii().contains("new")
    and words.contains("October has no notes to compare with.")
}

fn expect_lines_clear_of_others(shown: Drawing) {
  for line in shown.ties() {
    touched = Set.of(line.strokes[0].map(point => shown.name_at(point)))
    expect touched == Set.of(shown.children_joined_by(line) + ["nobody"])
  }
}

test "a tie is drawn around a child who sits between its two" {
  // Four children with three ties each are side by side on one ring.
  findings = november(looks(["abcd efgh ijkl"]), lettered("abcdefghijkl"))
  expect_lines_clear_of_others(Drawing(draw(findings)))
}

// This isn't asked of every class, since in a crowd the search for a way around may find none.
test "in the usual classes, no line passes behind a third child" {
  expect_lines_clear_of_others(Drawing(draw(classes.from_seed(each(0..classes.usual_count)))))
}

// An outline's color leads to its entry in the column, whose number is the group's in the report.
fn expect_true_groups(findings: Sociogram, shown: Drawing) {
  outlines = shown.outlines()
  listed = shown.badges().filter(badge => shown.name_at(badge.center) == "nobody")
  expect outlines.size == min(findings.groups.size, 8) and listed.size == outlines.size
  expect Set.of(listed.map(badge => badge.number)).size == listed.size

  var due = List<(Text, Int, Text)>()
  for badge in listed {
    members = findings.groups[badge.number - 1].map(member => findings.children[member].name)
    [outline] = outlines.filter(each => each.style.get("stroke") == badge.color)
      else panic("group {badge.number} needs one outline of its color")
    expect shown.children_inside(outline) == members.sorted()
    expect outline.style.get("title") == members.join(", ")
    expect outline.style.get("fill") == badge.color
    expect shown.entry_beside(badge.center).text == members.join(", ")
    expect shown.heading_over(badge.center) == "Groups in which every pair is a tie"
    due.extend(members.map(name => (name, badge.number, badge.color)))
  }

  worn = shown.badges().map(badge => (shown.name_at(badge.center), badge.number, badge.color))
  expect worn.filter(each => each.0 != "nobody").sorted() == due.sorted()

  left_out = findings.groups.size - outlines.size
  expect shown.page.labels.map(label => label.text).filter(text => text.starts_with("The report"))
    == match left_out {
      0 => []
      1 => ["The report has 1 more group."]
      else => ["The report has {left_out} more groups."]
    }
}

// This goes by the picture alone, and doesn't ask the findings what the groups are.
fn expect_lines_within_outlines(shown: Drawing) {
  joined = Set.of(shown.ties().map(line => shown.children_joined_by(line)))
  for outline in shown.outlines() {
    inside = shown.children_inside(outline)
    expect inside.size >= 3
    expect inside.all(a => inside.all(b => a >= b or joined.has([a, b])))
  }
}

test "an outline and its badges mark the members of one group, who all have lines between them" {
  findings = classes.from_seed(each(0..classes.usual_count))
  shown = Drawing(draw(findings))
  expect_true_groups(findings, shown)
  expect_lines_within_outlines(shown)
}

test "a group is outlined only when all of its pairs are ties" {
  games = [(0, 1), (0, 2), (1, 2), (2, 3), (1, 3), (3, 4), (4, 5), (5, 0)]
  shown = Drawing(draw(class_with(games.map(game => Game { first: game.0, second: game.1 }))))
  expect shown.outlines().map(outline => shown.children_inside(outline).join("")) == ["abc", "bcd"]
}

test "a chain of friends is drawn in neighboring wedges" {
  links = [(4, 0), (0, 7), (7, 2), (2, 9), (9, 1)]
  shown = Drawing(draw(class_with(links.map(link => Game { first: link.0, second: link.1 }))))
  expect shown.wedges().join("") is "eahcjb" | "bjchae"
}

test "a child with many friends is drawn between the two closest" {
  games = ["ac", "ac", "ac", "ae", "ae", "ae", "ab", "ad", "af"].map(game => "?abcdef {game}")
  findings = november(looks(games.map(game => game[..])), lettered("abcdef"))
  order = Drawing(draw(findings)).wedges().join("")
  expect order.contains("cae") or order.contains("eac")
}

test "the top of the picture says which month it is, and how it was judged" {
  all = looks(["ab", "ab"], "2026-12-31") + looks(["ab", "a b", "ab"], "2027-01-04")
  findings =
    Sociogram(all, ["a", "b"], year_month("2027-01"), Criteria { threshold: 40, minimum: 1 })

  shown = Drawing(draw(findings))
  header = shown.page.labels.filter(label => label.at.y < shown.center.y - shown.rings[0].outer)
  expect header.map(label => label.text) == [
    "Playmate circles, January 2027",
    "3 observations. A tie is a pair who played together in at least 40% of their chances.",
    "It takes 1 observation to judge a child or a pair. Compared with 2 observations in December.",
  ]
  expect shown.meanings_of(shown.ties()[0]) == ["Also a tie in December"]
}

// Whether a color would stand out from the paper and the rings, which are all pale.
fn is_dark(color: Str) -> Bool {
  rgb = color.trim_prefix("#").parse_digits(16) else return false
  (rgb >> 16) + ((rgb >> 8) & 255) + (rgb & 255) < 450
}

fn expect_legible(shown: Drawing) {
  backdrop = shown.page.circles.filter(circle => circle.center == shown.center)
  for line in shown.ties() + shown.outlines() {
    expect is_dark(line.style.get("stroke")) and line.style.number("stroke-width") >= 1.0
    expect backdrop.all(circle => circle.layer < line.layer)
    expect shown.discs.all(disc => disc.circle.layer > line.layer)
  }

  expect shown.outlines().all(outline => 0.0 < outline.style.number("fill-opacity") < 0.2)

  for label in shown.page.labels {
    bounds = label.bounds()
    expect not shown.page.circles.any(
      circle => circle.layer > label.layer and circle.overlaps(bounds)
    )
    expect shown.page.lines_through(label).map(line => (label.text, line.style.get("title"))) == []
  }

  // A line that's hidden can still be followed, since it's only hidden right by one label, and
  // comes out again before it reaches a child.
  for rect in shown.page.rects {
    [label] = shown.page.labels.filter(each => rect.bounds.holds(each.at))
      else panic("a patch is there for one label")
    expect label.layer > rect.layer
    expect rect.bounds.corners().all(corner => label.bounds().grown(8.0).holds(corner))
    expect not shown.discs.any(disc => disc.circle.overlaps(rect.bounds.grown(10.0)))
  }

  words = shown.page.labels.filter(label => label.style.get("fill") != "#ffffff")
  for label in words {
    expect is_dark(label.style.get("fill"))
    expect words.count(other => (other.at - label.at).length() < 12.0) == 1
    for disc in shown.discs.filter(disc => disc.circle.holds(label.at)) {
      expect label.bounds().corners().all(corner => disc.circle.holds(corner))
    }
  }
}

test "no line or text is too faint, covered or struck through, and each name fits its disc" {
  expect_legible(Drawing(draw(classes.from_seed(each(0..classes.usual_count)))))
}

test "the key explains the dashes, the thickness and the rings" {
  shown = Drawing(draw(november(looks(["a b"], "2026-10-30") + looks(["ab"]), lettered("ab"))))
  dashed = shown.key()[2].strokes[0]
  expect shown.entry_beside(dashed[0].mix(dashed[1], 0.5)).detail
    == "too few observations in October "
      + "A thicker line is a larger share of the pair's chances. Children nearer the center have more ties."
}

fn expect_true_picture(findings: Sociogram) {
  shown = Drawing(draw(findings))
  expect_everyone_once(findings, shown)
  expect_all_in_view(shown)
  expect_legible(shown)
  expect_true_rings(findings, shown)
  expect_true_ties(findings, shown)
  expect_true_groups(findings, shown)
  expect_lines_within_outlines(shown)
}

test "the picture of any class shows its findings" (seed: u32) {
  expect_true_picture(classes.from_seed(seed))
}

test "so does the picture of a large class" {
  var rng = random.new(1)
  roster = List.filled_by(50, number => "Child {number}")
  findings = classes.make_up(edit rng, roster, 100, Criteria { threshold: 5, minimum: 3 })
  expect findings.ties.size > 100
  expect_true_picture(findings)
}

test "the page grows to hold a long list of unknown children" {
  expect_true_picture(november(looks(["ab"]), lettered("abcdefghijklmnopqrstuvwxyz")))
}

test "a small group is outlined even if it comes after many variations on a large one" {
  variations = ["a", "b", "c"].flat_map(
    first => ["d", "e", "f"].flat_map(
      second => ["g", "h", "i"].map(third => first + second + third)
    )
  )
  findings = november(looks((variations + ["xyz"]).map(game => game[..])), lettered("abcdefghixyz"))
  shown = Drawing(draw(findings))
  expect findings.groups.size == 28
  expect Set.of(shown.outlines().flat_map(outline => shown.children_inside(outline))).size == 12
  expect_true_picture(findings)
}

// A class in which everyone plays together.
fn one_group(roster: [Text]) -> Sociogram {
  present = Map.of(roster, name => (name, Activity.playing(0)))
  seen = [Observation { date: date("2026-11-02"), present }]
  november(seen, roster)
}

test "names in capitals fit their discs, and aren't cut off at the edge of the page" {
  expect_true_picture(one_group(["DORMOUSE", "HAWTHORN", "MEADOW", "MUSHROOM"]))
}

test "so do names made of any one letter, however wide it is" {
  letters = svg.glyphs.flat_map(glyph => glyph.1.char_list()).filter(c => c is not ' ' | ':')
  word = "{each(letters)}".repeat(9)
  expect_true_picture(one_group(["{word}1", "{word}2", "{word}3", "{word} {word}"]))
}

// A class in which one child belongs to every group.
fn groups_around(name: Str, group_count: Size) -> Sociogram {
  games: List<List<Text>> = List.filled_by(group_count, at => ["{name}", "a{at}", "b{at}"])
  seen = games.map(game => Observation {
    date: date("2026-11-02"),
    present: Map.of(game, child => (child, Activity.playing(0))),
  })

  roster = Set.of(games.flat_map(game => game)).keys()
  november(seen, roster)
}

test "the badges of a child who is in six groups don't cover their name" {
  expect_true_picture(groups_around("Bramble", 6))
}

test "no number of badges covers a name of any shape" {
  name = each("Ash", "Juniper", "Rumpelstiltskin", "Little Red Fox", "Little Brown Wood Mouse")
  expect_true_picture(groups_around(name, each(1..=9)))
}
