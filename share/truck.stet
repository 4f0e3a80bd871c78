// A truck's axles, and the runs that they form. Weights are whole pounds, and lengths whole inches.
import fields

pub const max_axles = 50

pub type AxleWeight = Int where 1 <= it <= 200_000, "Enter whole pounds, from 1 to 200,000."
pub type Spacing = Int where 1 <= it <= 3_600

// Axles go from front to back, and `spacings[i]` is the distance from axle `i` to the next.
pub data Truck { weights: List<AxleWeight>, spacings: List<Spacing> }
  where 2 <= weights.size <= max_axles, "A truck has from 2 to 50 axles.",
    spacings.size == weights.size - 1, "Give one spacing between each axle and the next."

pub Truck is fields.Fields

// Consecutive axles, from `first` to `last`, which count from 0. A single axle's span is 0.
pub data Run { first: Size, last: Size, weight: Int, span: Int }

pub fn Truck.run(self, first: Size, last: Size) -> Run {
  require first <= last < @weights.size

  Run { first, last, weight: @weights[first..last + 1].sum(), span: @spacings[first..last].sum() }
}

pub fn Truck.whole(self) -> Run { @run(0, @weights.size - 1) }

// Returns the weight of the heaviest run that fits within a length. It slides that length along the
// truck, which is far quicker than trying every run.
pub fn Truck.heaviest_within(self, length: Size) -> Int {
  claim every first in 0..@weights.size {
    every last in first..@weights.size {
      if @spacings[first..last].sum() <= length { @weights[first..last + 1].sum() <= result }
    }
  }

  claim any first in 0..@weights.size {
    any last in first..@weights.size {
      @spacings[first..last].sum() <= length and @weights[first..last + 1].sum() == result
    }
  }

  var window = @run(0, 0), heaviest = @run(0, 0)
  for axle in 1..@weights.size {
    // The window is the longest run that fits and ends at the previous axle.
    invariant window.first <= window.last == axle - 1 and window == @run(window.first, window.last)
    invariant every first in 0..window.first { @spacings[first..window.last].sum() > length }
    invariant heaviest.first <= heaviest.last < axle
      and heaviest == @run(heaviest.first, heaviest.last)
      and heaviest.span <= length
    invariant every first in 0..axle {
      every last in first..axle {
        if @spacings[first..last].sum() <= length {
          @weights[first..last + 1].sum() <= heaviest.weight
        }
      }
    }

    window = @slide(window, length)
    if window.weight > heaviest.weight { heaviest = window }
  }

  heaviest.weight
}

// Takes in the next axle, and drops axles from the front until the rest fit within the length.
fn Truck.slide(self, run: Run, length: Size) -> Run {
  proved require run.first <= run.last < @weights.size - 1 and run == @run(run.first, run.last)
  claim result.first <= result.last == run.last + 1 and result == @run(result.first, result.last)
  claim result.span <= length
  claim every start in run.first..result.first { @spacings[start..result.last].sum() > length }

  last = run.last + 1
  var first = run.first, weight = run.weight + @weights[last], span = run.span + @spacings[run.last]
  while span > length {
    invariant weight == @weights[first..last + 1].sum() and span == @spacings[first..last].sum()

    weight -= @weights[first]
    span -= @spacings[first]
    first += 1
  }

  Run { first, last, weight, span }
}

// Returns every run once, and nothing else.
pub fn Truck.runs(self) -> List<Run> {
  claim every first in 0..@weights.size {
    every last in first..@weights.size { result.has(@run(first, last)) }
  }

  claim every run in result {
    run.first <= run.last < @weights.size and run == @run(run.first, run.last)
  }

  claim every j in 0..result.size {
    every i in 0..j { result[i] != result[j] }
  }

  var runs = List<Run>()
  for first in 0..@weights.size {
    // Every run that starts at an earlier axle has been listed, and the inner loop keeps those.
    invariant every start in 0..first {
      every end in start..@weights.size { runs.has(@run(start, end)) }
    }

    spec earlier = runs
    for last in first..@weights.size {
      invariant every run in earlier { runs.has(run) }
      invariant every run in runs {
        run.first < first or (run.first == first and run.last < last)
      }

      runs.push(@run(first, last))
    }
  }

  runs
}
