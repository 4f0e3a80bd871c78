// A truck's axles, and the runs that they form. Weights are whole pounds, and lengths whole inches.
import fields

pub const max_axles = 50

pub type AxleWeight = Int where 1 <= it <= 200_000, "Enter whole pounds, from 1 to 200,000."
pub type Spacing = Int where 1 <= it <= 3_600

// Axles go from front to back, and `spacings[i]` is the distance from axle `i` to the next.
pub data Truck { weights: List<AxleWeight>, spacings: List<Spacing> }
  where 2 <= weights.size <= max_axles, "A truck has from 2 to 50 axles.",
    spacings.size == weights.size - 1, "Give one spacing between each axle and the next."

pub Truck is fields.Fields

// Consecutive axles, from `first` to `last`, which count from 0. A single axle's span is 0.
pub data Run { first: Size, last: Size, weight: Int, span: Int }

pub fn Truck.run(self, first: Size, last: Size) -> Run {
  require first <= last < @weights.size

  Run { first, last, weight: @weights[first..last + 1].sum(), span: @spacings[first..last].sum() }
}

pub fn Truck.whole(self) -> Run { @run(0, @weights.size - 1) }

// Returns every run once, and nothing else.
pub fn Truck.runs(self) -> List<Run> {
  claim every first in 0..@weights.size {
    every last in first..@weights.size { result.has(@run(first, last)) }
  }

  claim every run in result {
    run.first <= run.last < @weights.size and run == @run(run.first, run.last)
  }

  claim every j in 0..result.size {
    every i in 0..j { result[i] != result[j] }
  }

  var runs = List<Run>()
  for first in 0..@weights.size {
    // Every run that starts at an earlier axle has been listed, and the inner loop keeps those.
    invariant every start in 0..first {
      every end in start..@weights.size { runs.has(@run(start, end)) }
    }

    invariant every run in runs { run.first < first }

    spec earlier = runs
    for last in first..@weights.size {
      invariant every run in earlier { runs.has(run) }
      invariant every run in runs {
        run.first < first or (run.first == first and run.last < last)
      }

      runs.push(@run(first, last))
    }
  }

  runs
}
