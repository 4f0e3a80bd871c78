// How the page and the mail put conditions, weights and axles into words.
import ./length { feet_and_inches }
import ./limits { Condition }
import ./margins { Overload }
import ./truck { Run }

pub table title(condition: Condition) -> Str {
  :normal => "Cross normally"
  :slow   => "Cross slowly"
  :alone  => "Cross alone"
  :barred => "Do not cross"
}

pub table instruction(condition: Condition) -> Str {
  :normal => "Cross with the traffic."
  :slow   => "Cross at a crawl, without stopping or braking on the bridge."
  :alone  => "Wait until the bridge is clear of all other traffic, and then cross at a crawl."
  :barred => "This truck is too heavy for this bridge, even alone."
}

table manner(condition: Condition) -> Str {
  :normal           => "normally"
  :slow             => "slowly"
  :alone or :barred => "alone"
}

pub fn pounds(weight: Int) -> Text { "{weight.with_commas()} lb" }

// People count axles from 1.
pub fn axles(run: Run) -> Text {
  if run.first == run.last {
    "Axle {run.first + 1}"
  } else {
    "Axles {run.first + 1}–{run.last + 1}"
  }
}

pub fn explanation(overload: Overload) -> Text {
  Overload { run, condition, within, allowed } = overload
  spread = if run.span == 0 { "" } else { " in {feet_and_inches(run.span)}" }
  reach = if within == 0 { "on one axle" } else { "within {feet_and_inches(within)}" }
  "{pounds(run.weight)}{spread}. Crossing {manner(condition)} allows {pounds(allowed)} {reach}."
}
