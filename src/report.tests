// These read the printed report back, and compare it with the findings. They spell out its words,
// and don't ask `wording` for them.
import ./classes
import ./helpers { rows_under }
import ./observation { Tally }
import ./sociogram { Child }

fn counts(tally: Tally) -> Text { "{tally.together} of {tally.chances}" }

fn isolated_row(child: Child) -> Text? {
  if child.standing != :isolated { return none }
  remark = match child.unjudged_ties {
    [] => ""
    [friend] => "; October's tie with {friend} can't be judged"
    else => "; October's ties with {child.unjudged_ties.join(", ")} can't be judged"
  }

  playmate = child.closest else return "{child.name} | always noted alone{remark}"
  "{child.name} | most often with {playmate.name}, {counts(playmate.tally)}{remark}"
}

fn unknown_row(child: Child) -> Text? {
  :unknown(doubt) = child.standing else return none
  if doubt == :few_chances {
    return "{child.name} | too little is known of possible playmates"
  }

  if child.times_present == 0 { return "{child.name} | not here for any observation" }
  "{child.name} | here for {child.times_present}, noted in {child.times_noted}"
}

fn child_row(child: Child) -> Text {
  ties = if child.standing is :unknown(_) { "unknown" } else { "{child.standing.tie_count()}" }
  closest = child.closest.map(each => " | {each.name}, {counts(each.tally)}") else ""
  "{child.name} | {child.times_present} | {child.times_noted} | {ties}{closest}"
}

test "each child has one row, and is listed as having no ties only if that's known" {
  findings = classes.from_seed(each(0..classes.usual_count))
  printed = write(findings)
  expect rows_under(printed, "Children")[1..] == findings.children.map(child => child_row(child))
  expect rows_under(printed, "No ties this month")
    == findings.children.filter_map(child => isolated_row(child))
  expect rows_under(printed, "Unknown: too few observations to tell")
    == findings.children.filter_map(child => unknown_row(child))
}

fn strongest_first(findings: Sociogram, pairs: [Pair]) -> List<Text> {
  pairs.sorted_by(pair => -(100 * pair.tally.together / pair.tally.chances)).map(pair => {
    remark = match pair.change {
      :kept | :not_compared => ""
      :new => " | new ({counts(pair.previous)} in October)"
      :perhaps_new => " | perhaps new (too few observations in October)"
      :faded => " | was {counts(pair.previous)} in October"
    }

    names = "{findings.children[pair.first].name} and {findings.children[pair.second].name}"
    "{names} | {counts(pair.tally)} | {100 * pair.tally.together / pair.tally.chances}%{remark}"
  })
}

test "each tie is listed with its counts, and called new only if it's known to be" {
  findings = classes.from_seed(each(0..classes.usual_count))
  printed = write(findings)
  expect rows_under(printed, "Ties") == strongest_first(findings, findings.ties)
  expect rows_under(printed, "No longer ties") == strongest_first(findings, findings.faded)
}

test "every group is listed, with the number that it has in the picture" {
  findings = classes.from_seed(each(0..classes.usual_count))
  expect rows_under(write(findings), "Groups in which every pair is a tie")
    == List.filled_by(findings.groups.size, at => {
      "{at + 1} | {findings.groups[at].map(member => findings.children[member].name).join(", ")}"
    })
}
