fn rating() -> Rating {
  Rating {
    length: 480,
    limits: [
      Limit { within: 0, normal: 20_000, slow: 24_000, alone: 28_000 },
      Limit { within: 60, normal: 34_000, slow: 40_000, alone: 46_000 },
      Limit { within: 480, normal: 70_000, slow: 80_000, alone: 90_000 },
    ],
  }
}

fn tandem(weight: Int, spacing: Int) -> Truck {
  Truck { weights: [weight / 2, weight - weight / 2], spacings: [spacing] }
}

fn responsible(truck: Truck) -> List<(Size, Size)> {
  responsible_runs(truck, rating()).map(run => (run.first, run.last))
}

test "exactly the limit passes, and one pound more doesn't" {
  weights = [34_000, 34_001, 40_000, 40_001, 46_000, 46_001]
  expect weights.map(weight => condition_for(tandem(weight, 54), rating()))
    == [:normal, :slow, :slow, :alone, :alone, :barred]
}

test "exactly the length is within it, and one inch more isn't" {
  expect condition_for(tandem(36_000, 60), rating()) == :slow
  expect condition_for(tandem(36_000, 61), rating()) == :normal
}

test "one axle is a run, even the last" {
  truck = Truck { weights: [10_000, 28_001], spacings: [200] }
  expect condition_for(truck, rating()) == :barred and responsible(truck) == [(1, 1)]
}

test "a truck that's longer than the bridge is judged by the runs that fit on it" {
  truck = Truck { weights: List.filled(6, 19_000), spacings: [400, 160, 160, 160, 400] }
  expect condition_for(truck, rating()) == :slow and responsible(truck) == [(1, 4)]
}

test "a run that only needs a milder condition isn't responsible" {
  truck = Truck { weights: [21_000, 21_000, 21_000], spacings: [200, 54] }
  expect condition_for(truck, rating()) == :alone and responsible(truck) == [(1, 2)]
}

test "a long limit that's cut below a short one holds short runs too" {
  cut = Limit { within: 400, normal: 10_000, slow: 10_000, alone: 30_000 }
  expect condition_for(tandem(30_000, 54), Rating { length: 480, limits: rating().limits + [cut] })
    == :alone
}

type LikelyWeight = Int where 12_000 <= it <= 25_000
type LikelySpacing = Int where 50 <= it <= 200

test "neither the truck's direction nor the limits' order matters" (
  axles: List<(LikelyWeight, LikelySpacing)>,
) {
  rest = axles[..min(axles.size, 10)]
  truck = Truck {
    weights: [12_000, 17_000] + rest.map(axle => Int(axle.0)),
    spacings: [180] + rest.map(axle => Int(axle.1)),
  }

  backward = Truck { weights: truck.weights.reversed(), spacings: truck.spacings.reversed() }
  unsorted = Rating { length: 480, limits: rating().limits.reversed() }
  expect condition_for(backward, unsorted) == condition_for(truck, rating())
}
