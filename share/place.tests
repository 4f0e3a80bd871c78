pub fn milepost(typed: Str) -> Milepost { Milepost.read(typed) else panic("that's no milepost") }

// A blank milepost is unknown.
pub fn place(road: RoadName, typed: Str = "") -> Place {
  Place { road: Road(road), milepost: if typed == "" { none } else { milepost(typed) } }
}

test "a milepost is read exactly" {
  expect ["0", "10", " 12.5 ", "12.50", "20.01", ".5", "007", "999.99"].map(
    it => milepost(it).hundredths
  ) == [0, 1_000, 1_250, 1_250, 2_001, 50, 700, 99_999]
}

test "a milepost that's out of range, or has more than two decimals, is refused" {
  typed =
    each("12.505", "12.500", "-1", "-0", "1000", "999.995", "", ".", "1.2.", "1,5", "1e2", "1. 5")
  expect Milepost.read(typed) is none
}

expect Milepost.read("9223372036854775807") is none

test "a milepost reads back as it's printed" (at: Milepost) { expect Milepost.read("{at}") == at }

expect ["10", "12.50", "20.01", ""].map(it => place("SR 9", it).text())
  == ["SR 9, milepost 10", "SR 9, milepost 12.5", "SR 9, milepost 20.01", "SR 9, milepost unknown"]

test "road names match regardless of capitals, spaces, hyphens and full stops" {
  for name in ["sr-9", "SR9", " S.R. 9 ", "SR\u{a0}9", "SR–9", "s r\t-9."] {
    expect road_key(name) == road_key("SR 9")
  }

  expect road_key("CAÑON RD.") == road_key("Cañon Rd")
  for other in ["SR 99", "SR 09", "SR 9A", "SR/9", "US 9", "9"] {
    expect road_key(other) != road_key("SR 9")
  }
}
