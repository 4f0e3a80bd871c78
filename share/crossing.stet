// Decides how a truck has to cross a bridge. The server and the page both run this.
import ./bridge_label { BridgeLabel }
import ./crossing_rules { exceeds, is_over, passes }
import ./limits { Condition, Limit, Rating }
import ./truck { Run, Truck }

// How a permit's truck has to cross one bridge. `mildest_ever` is the mildest condition that this
// crossing has had since the permit was issued.
pub data Crossing {
  key bridge_id: Text,
  label: BridgeLabel,
  rating: Rating,
  condition: Condition,
  mildest_ever: Condition,
}

pub fn Crossing.is_tightened(self) -> Bool { @condition.is_stricter_than(@mildest_ever) }

// Returns the mildest condition that every run of the truck's axles passes.
pub fn condition_for(truck: Truck, rating: Rating) -> Condition {
  claim passes(truck, rating, result)
  claim every milder: Condition {
    if result.is_stricter_than(milder) { not passes(truck, rating, milder) }
  }

  strictest(
    rating.limits.map(limit => condition_for_weight(limit, truck.heaviest_within(limit.within)))
  )
}

fn condition_for_weight(limit: Limit, weight: Int) -> Condition {
  if weight <= limit.normal { return :normal }
  if weight <= limit.slow { return :slow }
  if weight <= limit.alone { :alone } else { :barred }
}

// Returns the runs that rule out a milder crossing, which is none of them if it's normal.
pub fn responsible_runs(truck: Truck, rating: Rating) -> List<Run> {
  claim result.is_empty() == (condition_for(truck, rating) == :normal)
  claim every run in result {
    run.first <= run.last < truck.weights.size and run == truck.run(run.first, run.last)
  }

  claim if next_milder(condition_for(truck, rating)) is some(milder) {
    every first in 0..truck.weights.size {
      every last in first..truck.weights.size {
        result.has(truck.run(first, last)) == is_over(truck, first, last, rating, milder)
      }
    }
  }

  claim every j in 0..result.size {
    every i in 0..j { result[i] != result[j] }
  }

  // The truck's condition is that of its worst run.
  prove every run in truck.runs() {
    not condition_for_run(run, rating).is_stricter_than(condition_for(truck, rating))
  } by {
    no_run_is_stricter(truck, rating, run)
  }

  proof some_run_is_as_strict(truck, rating)

  condition = condition_for(truck, rating)
  if condition == :normal { return [] }
  truck.runs().filter(run => condition_for_run(run, rating) == condition)
}

proof fn no_run_is_stricter(truck: Truck, rating: Rating, run: Run) {
  require run.first <= run.last < truck.weights.size and run == truck.run(run.first, run.last)
  claim not condition_for_run(run, rating).is_stricter_than(condition_for(truck, rating))
}

proof fn some_run_is_as_strict(truck: Truck, rating: Rating) {
  claim if next_milder(condition_for(truck, rating)) is some(milder) {
    any run in truck.runs() { condition_for_run(run, rating).is_stricter_than(milder) }
  }

  milder = next_milder(condition_for(truck, rating)) else return
  prove not passes(truck, rating, milder)
}

pub table next_milder(condition: Condition) -> Condition? {
  :normal => none
  :slow   => :normal
  :alone  => :slow
  :barred => :alone
}

pub fn condition_for_run(run: Run, rating: Rating) -> Condition {
  claim every other: Condition {
    result.is_stricter_than(other) == exceeds(run.weight, run.span, rating, other)
  }

  if is_within(run, rating, limit => limit.normal) { return :normal }
  if is_within(run, rating, limit => limit.slow) { return :slow }
  if is_within(run, rating, limit => limit.alone) { :alone } else { :barred }
}

fn is_within(run: Run, rating: Rating, allowed: fn(Limit) -> Int) -> Bool {
  rating.limits.all(limit => run.span > limit.within or run.weight <= allowed(limit))
}

pub fn strictest(conditions: [Condition]) -> Condition {
  claim every condition in conditions { not condition.is_stricter_than(result) }
  claim result == :normal or conditions.has(result)

  conditions.max_by(condition => Int(condition)) else :normal
}
