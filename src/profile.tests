// Small figures make ties likely, both between runs and with a limit.
type FewPounds = Int where 1 <= it <= 4
type FewInches = Int where 1 <= it <= 3
type Axles = List<(FewPounds, FewInches)> where 1 <= it.size <= 6

fn limit(within: Int, normal: Int) -> Limit { Limit { within, normal, slow: 99, alone: 99 } }

test "a profile agrees with condition_for, at every length and weight" (
  front: FewPounds,
  axles: Axles,
) {
  truck = Truck {
    weights: [Int(front)] + axles.map(axle => Int(axle.0)),
    spacings: axles.map(axle => Int(axle.1)),
  }

  (profile, whole) = (Profile(truck), truck.whole())
  for within in 0..=whole.span + 1 {
    for normal in 0..=whole.weight {
      rating = Rating { length: 1, limits: [limit(50, 99), limit(within, normal), limit(0, 4)] }
      expect profile.crosses_normally(rating) == (condition_for(truck, rating) == :normal)
    }
  }
}
