// Checks one truck against many bridges. It goes through the truck's runs once, where
// `condition_for` goes along the truck for each limit of each bridge.
import ../share/crossing { condition_for }
import ../share/limits { Limit, Rating }
import ../share/truck { Run, Truck }

// The peaks are the runs that are heavier than all the shorter ones, from the shortest up.
pub type Profile { pub readonly truck: Truck, peaks: List<Run> }
  claim are_peaks_of(@peaks, @truck.runs())

spec fn are_peaks_of(peaks: [Run], runs: [Run]) -> Bool {
  (every peak in peaks { runs.has(peak) })
    and (every j in 0..peaks.size {
      every i in 0..j {
        peaks[i].span <= peaks[j].span and peaks[i].weight <= peaks[j].weight
      }
    })
    and every run in runs {
      any peak in peaks { peak.span <= run.span and peak.weight >= run.weight }
    }
}

pub fn Profile.new(truck: Truck) -> Profile {
  claim result.truck == truck

  Profile { truck, peaks: peaks_of(truck.runs()) }
}

fn peaks_of(take runs: List<Run>) -> List<Run> {
  claim are_peaks_of(result, old runs)

  runs.sort_by_int(run => run.span)
  var peaks = List<Run>()
  for i, run in runs {
    invariant are_peaks_of(peaks, runs[..i])

    if peaks.last() is some(last) and last.weight >= run.weight { continue }
    peaks.push(run)
  }

  peaks
}

pub fn Profile.crosses_normally(self, rating: Rating) -> Bool {
  claim result == (condition_for(@truck, rating) == :normal)

  rating.limits.all(limit => @is_within(limit))
}

fn Profile.is_within(self, limit: Limit) -> Bool {
  claim result == (@truck.heaviest_within(limit.within) <= limit.normal)

  fitting = @peaks.partition_point(peak => peak.span <= limit.within)
  fitting == 0 or @peaks[fitting - 1].weight <= limit.normal
}
