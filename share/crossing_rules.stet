// SPEC.md's rules about crossings, which crossing.stet is proved to keep. Nothing here runs, and
// it does its own sums, so that a slip in the code can't change the rules too.
import ./crossing { condition_for }
import ./limits { Condition, Rating }
import ./truck { Truck }

// Whether a weight is more than is allowed within some length that its span fits in.
pub spec fn exceeds(weight: Int, span: Int, rating: Rating, condition: Condition) -> Bool {
  any limit in rating.limits {
    span <= limit.within and match condition {
      :normal => weight > limit.normal
      :slow => weight > limit.slow
      :alone => weight > limit.alone
      :barred => false  // A truck that stays off a bridge can't overload it.
    }
  }
}

pub spec fn is_over(
  truck: Truck,
  first: Int,
  last: Int,
  rating: Rating,
  condition: Condition,
) -> Bool {
  require 0 <= first <= last < truck.weights.size

  exceeds(
    truck.weights[first..last + 1].sum(),
    truck.spacings[first..last].sum(),
    rating,
    condition,
  )
}

pub spec fn passes(truck: Truck, rating: Rating, condition: Condition) -> Bool {
  every first in 0..truck.weights.size {
    every last in first..truck.weights.size { not is_over(truck, first, last, rating, condition) }
  }
}

// Lowering is any mix of cutting a weight, stretching a limit over a longer length, and adding one.
pub spec fn is_lowered(before: Rating, after: Rating) -> Bool {
  every was in before.limits {
    any now in after.limits {
      now.within >= was.within
        and now.normal <= was.normal
        and now.slow <= was.slow
        and now.alone <= was.alone
    }
  }
}

pub proof fn lowering_never_loosens(truck: Truck, before: Rating, after: Rating) {
  require is_lowered(before, after)
  claim not condition_for(truck, before).is_stricter_than(condition_for(truck, after))
}

// The harm to a bridge: it's never given more at once than the highest figure in its table.
pub proof fn no_bridge_is_overloaded(truck: Truck, rating: Rating, first: Size, last: Size) {
  require first <= last < truck.weights.size
  require truck.spacings[first..last].sum() <= rating.length
  require every limit in rating.limits { truck.weights[first..last + 1].sum() > limit.alone }
  claim condition_for(truck, rating) == :barred
}

// The harm to a hauler: a truck that's lighter than every figure in the table is never held up.
pub proof fn a_light_truck_crosses_normally(truck: Truck, rating: Rating) {
  require every limit in rating.limits { truck.weights.sum() <= limit.normal }
  claim condition_for(truck, rating) == :normal
}
