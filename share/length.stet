// A length as people type and read it, in feet and inches.
import ./limits { Inches }

pub data Length { inches: Inches }

pub Length is Shown {
  fn text(self) -> Text { feet_and_inches(@inches) }
}

// A length needs its unit. If an engineer's "40" were taken as inches when they meant feet, the
// limit would miss most of the runs that it's for.
pub Length is FromText {
  // A form puts "This" before it, and a full stop after it.
  misfit = "must be in whole feet and inches, such as 4 ft 6 in or 54 in"

  fn read(text: Str) -> Length? {
    marked = with_marks(text)
    if marked == "0" { return Length { inches: 0 } }
    inches = match marked.cut('\'') {
      (only_inches, none) => try whole_number(try only_inches.strip_suffix("\""))
      (feet, some(rest)) => 12 * (try whole_number(feet)) + (try inches_after_feet(rest.trim()))
    }

    Length { inches: try Inches.of(inches) }
  }
}

pub fn feet_and_inches(inches: Int) -> Text {
  if inches < 12 { return "{inches} in" }
  if inches % 12 == 0 { "{inches / 12} ft" } else { "{inches / 12} ft {inches % 12} in" }
}

// Respells the units as ' and ". A phone's keyboard curls those.
fn with_marks(text: Str) -> Text {
  var marked = text.trim().lower_ascii()
  for unit in ["feet", "foot", "ft.", "ft", "’", "′"] { marked = marked.replace(unit, "'") }
  for unit in ["inches", "inch", "in.", "in", "”", "\u{2033}"] {
    marked = marked.replace(unit, "\"")
  }

  marked
}

// Drawings put a dash after the feet, as in 4'-6".
fn inches_after_feet(text: Str) -> Inches? {
  if text.is_empty() { return 0 }
  undashed = text.strip_prefix("-") else text
  whole_number(undashed.strip_suffix("\"") else undashed)
}

fn whole_number(text: Str) -> Inches? { Inches.of(try text.trim().parse_digits(10)) }
