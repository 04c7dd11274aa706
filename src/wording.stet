// Phrases that the report and the picture share, so that the two always agree.
import time
import ./observation { Tally }
import ./sociogram { Child, Sociogram }
import ./standing { Doubt }

pub fn month_name(month: time.YearMonth) -> Str { time.month_names[month.month - 1] }

pub fn title(month: Sociogram) -> Text {
  "Playmate circles, {month_name(month.month)} {month.month.year}"
}

pub fn basis(month: Sociogram) -> Text {
  observations = month.observation_count.with_noun("observation", "observations")
  "{observations}. A tie is a pair who played together in at least {month.criteria.threshold}% of their chances."
}

pub fn share(tally: Tally) -> Text { "{tally.together} of {tally.chances}" }

pub fn why_unknown(child: Child, doubt: Doubt) -> Text {
  match doubt {
    :seldom_noted if child.times_present == 0 => "not here for any observation"
    :seldom_noted => "here for {child.times_present}, noted in {child.times_noted}"
    :few_chances => "too little is known of possible playmates"
  }
}

pub fn members(month: Sociogram, group: Size) -> Text {
  month.groups[group].map(member => month.children[member].name).join(", ")
}
