import ./rating_entry { entry }

test "an overload names the limit that allows the least, even if that isn't the shortest" {
  rating = entry(40, [(5, 30, 38, 50), (40, 32, 36, 50)]).to_rating()
  truck = Truck { weights: [20_000, 20_000], spacings: [54] }
  expect overloads(truck, rating)
    == [Overload { run: truck.whole(), condition: :slow, within: 480, allowed: 36_000 }]
}
