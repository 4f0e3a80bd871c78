test "a length can be written in the usual ways" {
  typed = each("4 ft 6 in", "4ft6", `4'6"`, `4'-6"`, "4’ 6”", " 54 IN ", `54"`, "4 feet 6 inches")
  expect Length.read(typed) == Length { inches: 54 }
}

test "a fraction, a sign or a missing unit is refused" {
  typed = each("54", "4.5 ft", "4 ft 6.5 in", "-4 ft", "", "ft", "4 6 in", "4 ft 6 ft", "4 m")
  expect Length.read(typed) is none
}

test "a full stop may follow ft or in, but is never a decimal point" {
  for typed in ["54 in.", "4 ft. 6 in.", "4 FT. 6", "4ft.-6in."] {
    expect Length.read(typed) == Length { inches: 54 }
  }

  for typed in ["54.", "54 in..", "4. ft", "4 ft .6 in", "4 ft. .6 in.", "54 in.5"] {
    expect Length.read(typed) is none
  }
}

expect Length.read("0") == Length { inches: 0 }
expect Length.read("9223372036854775807 ft") is none
expect [0, 11, 12, 54].map(feet_and_inches) == ["0 in", "11 in", "1 ft", "4 ft 6 in"]

test "a length reads back as it's printed" (length: Length) {
  expect Length.read("{length}") == length
}
