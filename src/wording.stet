// Phrases that the report and the picture share, so that the two always agree.
import time
import ./observation { Tally }
import ./sociogram { Child, Pair, Sociogram }
import ./standing { Doubt }

fn month_name(month: time.YearMonth) -> Str { time.month_names[month.month - 1] }

pub fn previous_month(month: Sociogram) -> Str { time.month_names[(month.month.month + 10) % 12] }

pub fn title(month: Sociogram) -> Text {
  "Playmate circles, {month_name(month.month)} {month.month.year}"
}

pub fn basis(month: Sociogram) -> Text {
  observations = month.observation_count.with_noun("observation", "observations")
  "{observations}. A tie is a pair who played together in at least {month.criteria.threshold}% of their chances."
}

pub fn minimum(month: Sociogram) -> Text {
  "It takes {month.criteria.minimum.with_noun("observation", "observations")} to judge a child or a pair."
}

pub fn share(tally: Tally) -> Text { "{tally.together} of {tally.chances}" }

pub fn sightings(child: Child) -> Text {
  "here for {child.times_present}, noted in {child.times_noted}"
}

pub fn why_unknown(child: Child, doubt: Doubt) -> Text {
  match doubt {
    :seldom_noted if child.times_present == 0 => "not here for any observation"
    :seldom_noted => sightings(child)
    :few_chances => "too little is known of possible playmates"
  }
}

pub fn members(month: Sociogram, group: Size) -> Text {
  month.groups[group].map(member => month.children[member].name).join(", ")
}

pub fn names(month: Sociogram, pair: Pair) -> Text {
  "{month.children[pair.first].name} and {month.children[pair.second].name}"
}

pub fn comparison(month: Sociogram) -> Text {
  if month.previous_observation_count == 0 {
    "{previous_month(month)} has no notes to compare with."
  } else {
    count = month.previous_observation_count.with_noun("observation", "observations")
    "Compared with {count} in {previous_month(month)}."
  }
}

pub fn change(month: Sociogram, pair: Pair) -> Text {
  claim result.starts_with("new") == (pair.change == :new)
  claim result.starts_with("perhaps new") == (pair.change == :perhaps_new)

  before = "{share(pair.previous)} in {previous_month(month)}"
  match pair.change {
    :kept | :not_compared => ""
    :new => "new ({before})"
    :perhaps_new => "perhaps new (too few observations in {previous_month(month)})"
    :faded => "was {before}"
  }
}
