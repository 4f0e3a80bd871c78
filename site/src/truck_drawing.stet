// A truck from the side, with each axle's number, weight and spacing. It isn't to scale, since
// close axles need room for their figures.
import ../../share/length { feet_and_inches }
import ../../share/truck { Run, Truck }
import ../../share/wording

const margin = 44
const least_gap = 54
const shared_width = 180  // The gaps share this out by their real lengths.

// The axles of the `marked` runs are colored, and the first of those runs gets a band.
pub view TruckDrawing(truck: Truck, marked: List<Run> = []) {
  live places = axle_places(truck)
  live rear = @places.last() else margin
  live width = @rear + margin

  <div class="truck">
    <svg
      viewBox="0 0 {@width} 144"
      role="img"
      aria-label="A truck with {truck.weights.size} axles"
      style.min-width="{@width * 2 / 5}px"
      style.max-width="{@width * 6 / 5}px"
    >
      <Body rear={@rear}/>
      if marked.first() is some(worst) {
        (front, back) = (@places[worst.first] - 24, @places[worst.last] + 24)
        <rect class="band" x={front} y="26" width={back - front} height="90" rx="6"/>
        <text class="band-label" x={(front + back) / 2} y="45">{wording.axles(worst)}</text>
      }
      for i, x in @places key i {
        <g class="axle" class.marked={marked.any(run => run.first <= i <= run.last)}>
          <circle cx={x} cy="80" r="15"/>
          <text class="axle-number" x={x} y="84">"{i + 1}"</text>
          <text class="axle-weight" x={x} y="111">{truck.weights[i].with_commas()}</text>
        </g>
      }
      for i, spacing in truck.spacings key i {
        (start, end) = (@places[i], @places[i + 1])
        <path class="dimension" d="M{start} 118v10M{end} 118v10M{start} 123H{end}"/>
        <text class="spacing" x={(start + end) / 2} y="139">{feet_and_inches(spacing)}</text>
      }
    </svg>
    <WrappedAxles truck={truck} marked={marked}/>
  </div>
}

// On a phone the picture shrinks to fit, and these take the place of its figures.
view WrappedAxles(truck: Truck, marked: List<Run>) {
  <ol class="wrapped-axles" aria-label="Each axle's weight, and its distance to the next">
    for i, weight in truck.weights key i {
      <li class.is-responsible={marked.any(run => run.first <= i <= run.last)}>
        <span class="wheel">"{i + 1}"</span>
        <span class="load">{weight.with_commas()}</span>
        if truck.spacings.get(i) is some(spacing) {
          <span class="gap">{feet_and_inches(spacing)}</span>
        }
      </li>
    }
  </ol>
}

view Body(rear: Int) {
  <path class="road" d="M0 96H{rear + margin}"/>
  <rect class="cargo" x="150" y="20" width={rear - 150} height="36" rx="4"/>
  <rect class="frame" x="20" y="58" width={rear + 6} height="10" rx="2"/>
  <path class="cab" d="M14 72V46q0-6 6-7l34-4l12-23q2-4 6-4h32q5 0 5 5v59zM114 4h5v54h-5z"/>
  <path class="window" d="M63 35l10-19h20v19z"/>
}

fn axle_places(truck: Truck) -> List<Int> {
  whole_span = truck.whole().span
  List.filled_by(truck.weights.size, i => {
    margin + i * least_gap + truck.run(0, i).span * shared_width / whole_span
  })
}
