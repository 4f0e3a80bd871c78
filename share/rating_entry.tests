// Each row has a length in feet, and then its three limits in thousands of pounds.
pub fn entry(feet: Int, rows: [(Int, Int, Int, Int)]) -> RatingEntry {
  RatingEntry {
    length: Length { inches: feet * 12 },
    rows: rows.map(((within, normal, slow, alone)) => LimitEntry {
      id: within * 12,
      within: Length { inches: within * 12 },
      normal: normal * 1000,
      slow: slow * 1000,
      alone: alone * 1000,
    }),
  }
}

fn refusal(entered: RatingEntry) -> Text {
  _ = entered.to_rating() catch e { return e.message }
  ""
}

test "limits are put in order of length, and otherwise kept as they were entered" {
  unsorted = entry(40, [(40, 70, 80, 90), (0, 20, 24, 28), (5, 0, 0, 0)])
  expect RatingEntry(unsorted.to_rating())
    == entry(40, [(0, 20, 24, 28), (5, 0, 0, 0), (40, 70, 80, 90)])
}

test "limits that make no sense are refused, with the reason" {
  uncovered = "Add a limit for 40 ft or more, so that the whole bridge is covered."
  expect refusal(entry(40, [])) == uncovered and refusal(entry(40, [(39, 1, 2, 3)])) == uncovered
  expect refusal(entry(0, [(0, 1, 2, 3)])) == "A bridge has to be at least 1 in long."
  expect refusal(entry(9, [(9, 2, 1, 3)])).contains("the slow limit can't be below the normal")
  expect refusal(entry(9, [(9, 1, 3, 2)])).contains("the alone limit can't be below the slow")
  expect refusal(entry(9, [(9, 1, 2, 3), (9, 4, 5, 6)])).contains("two limits for 9 ft")
  expect refusal(entry(9, List.filled_by(41, feet => (Int(feet), 1, 2, 3)))).contains("up to 40")
}

test "a cut is rounded down to a whole pound" {
  var entered = entry(9, [(9, 0, 0, 1)])
  entered.rows[0].alone = 999
  expect entered.cut_by(25).rows[0].alone == 749 and entered.cut_by(100).rows[0].alone == 0
}
