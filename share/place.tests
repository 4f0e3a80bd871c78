pub fn milepost(typed: Str) -> Milepost { Milepost.read(typed) else panic("that's no milepost") }

// A blank milepost is unknown.
pub fn place(road: RoadName, typed: Str = "") -> Place {
  Place { road: Road(road), milepost: if typed == "" { none } else { milepost(typed) } }
}

test "a milepost is read exactly" {
  expect ["0", "10", " 12.5 ", "12.50", "20.01", ".5", "007", "999.99"].map(
    it => milepost(it).hundredths
  ) == [0, 1_000, 1_250, 1_250, 2_001, 50, 700, 99_999]
}

test "a milepost that's out of range, or has more than two decimals, is refused" {
  typed =
    each("12.505", "12.500", "-1", "-0", "1000", "999.995", "", ".", "1.2.", "1,5", "1e2", "1. 5")
  expect Milepost.read(typed) is none
}

expect Milepost.read("9223372036854775807") is none

test "a milepost reads back as it's printed" (at: Milepost) { expect Milepost.read("{at}") == at }

expect ["10", "12.50", "20.01", ""].map(it => place("SR 9", it).text())
  == ["SR 9, milepost 10", "SR 9, milepost 12.5", "SR 9, milepost 20.01", "SR 9, milepost unknown"]

test "road names match regardless of capitals, spaces, hyphens and full stops" {
  for name in ["sr-9", "SR9", " S.R. 9 ", "SR\u{a0}9", "SR–9", "s r\t-9."] {
    expect road_key(name) == road_key("SR 9")
  }

  expect road_key("CAÑON RD.") == road_key("Cañon Rd")
  for other in ["SR 99", "SR 09", "SR 9A", "SR/9", "US 9", "9"] {
    expect road_key(other) != road_key("SR 9")
  }
}

// The Dash property, from Unicode 17's PropList.txt.
const listed_dashes =
  "-\u{58a}\u{5be}\u{1400}\u{1806}\u{2010}\u{2011}\u{2012}\u{2013}\u{2014}\u{2015}"
    + "\u{2053}\u{207b}\u{208b}\u{2212}\u{2e17}\u{2e1a}\u{2e3a}\u{2e3b}\u{2e40}\u{2e5d}\u{301c}\u{3030}"
    + "\u{30a0}\u{fe31}\u{fe32}\u{fe58}\u{fe63}\u{ff0d}\u{10d6e}\u{10ead}"

test "of all characters, just spaces, full stops, dashes and default-ignorable ones are left out" {
  set_time_limit(2m)
  for code in 0..=0x10ffff {
    c = Char.of(code) else continue
    is_left_out =
      c.is_space() or c == '.' or listed_dashes.contains("{c}") or unicode.is_default_ignorable(c)
    expect (road_key("SR{c}9") == "sr9") == is_left_out
  }
}

test "a hidden character makes no other road wherever it's put, even before an accent" (
  other: Text,
) {
  (name, hidden) = (each(other, Text("Can\u{303}on Rd")), each('\u{200b}', '\u{34f}', '\u{e0100}'))
  var scattered = "{hidden}"
  for c in name.chars { scattered.add("{c}{hidden}") }
  expect road_key(scattered) == road_key(unicode.nfc(name))
}

expect road_key("CR 1-1") == road_key("CR 11") and road_key("Route 9") != road_key("SR 9")
