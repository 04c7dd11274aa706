// Phrases that a month's report shares with its picture, and an overview with its chart, so that
// what's printed and what's drawn always agree.
import time
import ./calendar
import ./observation { Tally }
import ./overview { History, Overview }
import ./record { Record }
import ./sociogram { Child, Pair, Sociogram }
import ./standing { Doubt, Standing }
import ./ties { Criteria }

fn month_and_year(month: time.YearMonth) -> Text { "{calendar.month_name(month)} {month.year}" }

// The calendar's very first month has none before it, but it's a January.
pub fn previous_month_name(findings: Sociogram) -> Str {
  calendar.month_before(findings.month).map(before => calendar.month_name(before)) else "December"
}

// A title and the two lines below it, which say what is shown and how it was judged.
pub data Opening { title: Text, details: [Text; 2] }

pub fn month_opening(findings: Sociogram) -> Opening {
  observations = findings.observation_count.with_noun("observation", "observations")
  Opening {
    title: "Playmate circles, {month_and_year(findings.month)}",
    details: [
      "{observations}. {threshold(findings.criteria)}",
      "{minimum(findings.criteria)} {comparison(findings)}",
    ],
  }
}

pub fn overview_opening(span: Overview) -> Opening {
  (first, last) = (span.months[0], span.months[span.months.size - 1])
  Opening {
    title: "Playmate circles, {month_and_year(first)} to {month_and_year(last)}",
    details: [threshold(span.criteria), minimum(span.criteria)],
  }
}

fn threshold(criteria: Criteria) -> Text {
  "A tie is a pair who played together in at least {criteria.threshold}% of their chances."
}

fn minimum(criteria: Criteria) -> Text {
  "It takes {criteria.minimum.with_noun("observation", "observations")} to judge a child or a pair."
}

fn comparison(findings: Sociogram) -> Text {
  if findings.previous_observation_count == 0 {
    "{previous_month_name(findings)} has no notes to compare with."
  } else {
    count = findings.previous_observation_count.with_noun("observation", "observations")
    "Compared with {count} in {previous_month_name(findings)}."
  }
}

pub fn share(tally: Tally) -> Text { "{tally.together} of {tally.chances}" }

pub fn sightings(child: Child) -> Text {
  "here for {child.times_present}, noted in {child.times_noted}"
}

pub fn why_unknown(child: Child, doubt: Doubt) -> Text {
  match doubt {
    :seldom_noted if child.times_present == 0 => "not here for any observation"
    :seldom_noted => sightings(child)
    :few_chances => "too little is known of possible playmates"
  }
}

pub fn members(findings: Sociogram, group: Size) -> Text {
  findings.groups[group].map(member => findings.children[member].name).join(", ")
}

pub fn names(findings: Sociogram, pair: Pair) -> Text {
  "{findings.children[pair.first].name} and {findings.children[pair.second].name}"
}

pub fn change(findings: Sociogram, pair: Pair) -> Text {
  claim result.starts_with("new") == (pair.change == :new)
  claim result.starts_with("perhaps new") == (pair.change == :perhaps_new)

  before = "{share(pair.previous)} in {previous_month_name(findings)}"
  match pair.change {
    :kept | :not_compared => ""
    :new => "new ({before})"
    :perhaps_new => "perhaps new (too few observations in {previous_month_name(findings)})"
    :faded => "was {before}"
  }
}

pub fn ties_entry(standing: Standing?) -> Text {
  match standing {
    none => "-"
    some(:unknown(_)) => "?"
    some(:isolated) => "0"
    some(:tied(count)) => "{count}"
  }
}

pub fn alone_entry(record: Record) -> Text {
  if record.standing is none { "-" } else { "{record.times_alone} of {record.times_noted}" }
}

// Why a child is to be watched. It's empty for any other child.
pub fn remarks(child: History) -> Text {
  found = child.concerns
  var parts = List<Text>()
  if found.is_never_judged { parts.push("never judged") }
  if not found.without_ties.is_empty() { parts.push("no ties in {listed(found.without_ties)}") }

  if found.last_tied is some(month) {
    noun = if child.last_friends.size == 1 { "tie" } else { "ties" }
    parts.push("last {noun} with {child.last_friends.join(", ")} in {month}")
  }

  if found.often_alone is some(total) {
    parts.push("alone {total.times_alone} of {total.times_noted} in {listed(total.months)}")
  }

  if found.seldom_noted is some(record) {
    parts.push("noted {record.times_noted} of {record.times_present} in {record.month}")
  }

  if found.last_here is some(month) { parts.push("last here in {month}") }
  parts.join("; ")
}

fn listed(months: [time.YearMonth]) -> Text { months.map(month => "{month}").join(", ") }
