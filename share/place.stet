// Where a bridge is: its road, and how far along that.
import unicode

pub type RoadName = Text where not it.is_blank() and it.char_count() <= 80

// Two names are of the same road if they have the same `key`. Only the name is saved or sent.
pub type Road { pub readonly name: RoadName, pub readonly key: Text }

pub fn Road.new(name: RoadName) -> Road { Road { name, key: road_key(name) } }

pub Road is Shown {
  fn text(self) -> Text { @name }
}

pub Road is FromText {
  misfit = "must be a road's name, of up to 80 characters"

  fn read(text: Str) -> Road? { Road(try RoadName.of(text)) }
}

// Leaves out capitals, spaces, dashes, full stops and invisible characters. State.departures saves
// these keys, so a change here needs a new version of those.
pub fn road_key(name: Str) -> Text {
  var kept = ""
  for c in name.chars {
    is_left_out = c.is_space() or is_dash(c) or c == '.' or unicode.is_default_ignorable(c)
    if not is_left_out { kept.push_char(c) }
  }

  // This comes last, since an invisible character would keep an accent from joining its letter.
  unicode.name_key(kept)
}

// The first and the last code point of each range.
const dash_ranges: List<Int> =
  unicode.property_ranges("Dash") else panic("Unicode has that property")

fn is_dash(c: Char) -> Bool {
  for i in 0..dash_ranges.size by 2 {
    if dash_ranges[i] <= Int(c) <= dash_ranges[i + 1] { return true }
  }

  false
}

pub type Hundredths = i32 where 0 <= it <= 99_999

pub data Milepost { hundredths: Hundredths }

pub Milepost is Shown {
  fn text(self) -> Text {
    (miles, rest) = (Int(@hundredths) / 100, Int(@hundredths) % 100)
    if rest == 0 { return "{miles}" }
    if rest % 10 == 0 { "{miles}.{rest / 10}" } else { "{miles}.{rest.zero_pad(2)}" }
  }
}

pub Milepost is FromText {
  misfit = "must be from 0 to 999.99, with up to two decimals"

  fn read(text: Str) -> Milepost? {
    (miles, after_point) = text.trim().cut('.')
    decimals = after_point else ""
    if decimals.size > 2 or (miles.is_empty() and decimals.is_empty()) { return none }
    hundredths = try "{miles}{decimals.pad_end(2, '0')}".parse_digits(10)
    Milepost { hundredths: try Hundredths.of(hundredths) }
  }
}

pub data Place { road: Road, milepost: Milepost? = none }

pub fn Place.text(self) -> Text { "{@road}, {@milepost_text()}" }

pub fn Place.milepost_text(self) -> Text {
  if @milepost is some(known) { "milepost {known}" } else { "milepost unknown" }
}
