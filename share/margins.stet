// How far a run is over or under its limits, which is how a permit explains its terms.
import ./crossing { condition_for, next_milder, responsible_runs }
import ./crossing_rules { exceeds }
import ./limits { Condition, Limit, Rating }
import ./truck { Run, Truck }

// A run that weighs more than is `allowed` within a length, when crossing under `condition`.
pub data Overload { run: Run, condition: Condition, within: Int, allowed: Int }

pub fn Overload.excess(self) -> Int { @run.weight - @allowed }

// Says why the truck can't cross in the next milder way, with the run that's furthest over first.
pub fn overloads(truck: Truck, rating: Rating) -> List<Overload> {
  claim result.is_empty() == (condition_for(truck, rating) == :normal)

  milder = next_milder(condition_for(truck, rating)) else return []
  found = responsible_runs(truck, rating).filter_map(run => overload(run, rating, milder))
  found.sorted_by(it => -it.excess())
}

fn overload(run: Run, rating: Rating, condition: Condition) -> Overload? {
  claim (result is not none) == exceeds(run.weight, run.span, rating, condition)

  if condition == :barred { return none }
  limit = try tightest_limit(run.span, rating, condition)
  allowed = weight_allowed(limit, condition)
  if run.weight <= allowed { return none }
  Overload { run, condition, within: limit.within, allowed }
}

// Of the limits that a span fits within, returns the one that allows the least.
pub fn tightest_limit(span: Int, rating: Rating, condition: Condition) -> Limit? {
  rating.limits
    .filter(limit => span <= limit.within)
    .min_by(limit => weight_allowed(limit, condition))
}

pub fn weight_allowed(limit: Limit, condition: Condition) -> Int {
  match condition {
    :normal => limit.normal
    :slow => limit.slow
    :alone | :barred => limit.alone
  }
}
