// How far a run is over or under its limits, which is how a permit explains its terms.
import ./crossing { condition_for, next_milder, responsible_runs }
import ./crossing_rules { exceeds, is_over }
import ./limits { Condition, Limit, Rating }
import ./truck { Run, Truck }

// A run that weighs more than is `allowed` within a length, when crossing under `condition`.
pub data Overload { run: Run, condition: Condition, within: Int, allowed: Int }

pub fn Overload.excess(self) -> Int {
  claim @allowed + result == @run.weight

  @run.weight - @allowed
}

// Says why the truck can't cross in the next milder way, with the run that's furthest over first.
pub fn overloads(truck: Truck, rating: Rating) -> List<Overload> {
  claim result.is_empty() == (condition_for(truck, rating) == :normal)

  // Each is one of the truck's runs, with its true weight and span, against a limit that it breaks.
  claim every it in result {
    it.run.first <= it.run.last < truck.weights.size
      and it.run.weight == truck.weights[it.run.first..it.run.last + 1].sum()
      and it.run.span == truck.spacings[it.run.first..it.run.last].sum()
      and Int(it.condition) + 1 == Int(condition_for(truck, rating))
      and cites_tightest_limit(it, rating)
  }

  // No run that fails the next milder condition is left out, and none is named twice.
  claim if next_milder(condition_for(truck, rating)) is some(milder) {
    every first in 0..truck.weights.size {
      every last in first..truck.weights.size {
        if is_over(truck, first, last, rating, milder) {
          any it in result { it.run.first == first and it.run.last == last }
        }
      }
    }
  }

  claim every j in 0..result.size {
    every i in 0..j { result[i].run != result[j].run }
  }

  claim every i in 1..result.size {
    result[i - 1].run.weight - result[i - 1].allowed >= result[i].run.weight - result[i].allowed
  }

  milder = next_milder(condition_for(truck, rating)) else return []
  found = responsible_runs(truck, rating).filter_map(run => overload(run, rating, milder))
  found.sorted_by(it => -it.excess())
}

// Its figures are those of one of the bridge's limits, which the run fits within and outweighs. No
// limit that applies to the run allows less.
spec fn cites_tightest_limit(it: Overload, rating: Rating) -> Bool {
  it.run.span <= it.within
    and it.run.weight > it.allowed
    and (any limit in rating.limits {
      limit.within == it.within and allowance(limit, it.condition) == some(it.allowed)
    })
    and not exceeds(it.allowed, it.run.span, rating, it.condition)
}

spec fn allowance(limit: Limit, condition: Condition) -> Int? {
  match condition {
    :normal => limit.normal
    :slow => limit.slow
    :alone => limit.alone
    :barred => none
  }
}

fn overload(run: Run, rating: Rating, condition: Condition) -> Overload? {
  claim (result is not none) == exceeds(run.weight, run.span, rating, condition)
  claim if result is some(it) {
    it.run == run and it.condition == condition and cites_tightest_limit(it, rating)
  }

  if condition == :barred { return none }
  limit = try tightest_limit(run.span, rating, condition)
  allowed = weight_allowed(limit, condition)
  if run.weight <= allowed { return none }
  Overload { run, condition, within: limit.within, allowed }
}

// Of the limits that a span fits within, returns the one that allows the least.
pub fn tightest_limit(span: Int, rating: Rating, condition: Condition) -> Limit? {
  rating.limits
    .filter(limit => span <= limit.within)
    .min_by(limit => weight_allowed(limit, condition))
}

pub fn weight_allowed(limit: Limit, condition: Condition) -> Int {
  match condition {
    :normal => limit.normal
    :slow => limit.slow
    :alone | :barred => limit.alone
  }
}
