// Checks one truck against many bridges. It goes through the truck's runs once, where
// `condition_for` goes along the truck for each limit of each bridge.
import ../share/crossing { condition_for }
import ../share/limits { Rating }
import ../share/truck { Truck }

// A run of axles that's heavier than all the shorter ones.
data Peak { span: Int, weight: Int }

// The peaks go from the shortest to the longest, and so from the lightest to the heaviest.
pub type Profile { peaks: List<Peak> }

pub fn Profile.new(truck: Truck) -> Profile {
  var runs = truck.runs(), peaks = List<Peak>()
  runs.sort_by_int(run => run.span)
  for run in runs {
    if run.weight > (peaks.last()?.weight else 0) {
      peaks.push(Peak { span: run.span, weight: run.weight })
    }
  }

  Profile { peaks }
}

pub fn Profile.crosses_normally(self, rating: Rating) -> Bool {
  rating.limits.all(limit => {
    fitting = @peaks.partition_point(peak => peak.span <= limit.within)
    fitting == 0 or @peaks[fitting - 1].weight <= limit.normal
  })
}
