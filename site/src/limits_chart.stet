// A bridge's limits as colored zones, with a column for each length. Each run of axles is a dot, in
// the zone of the condition that it needs.
import ../../share/length { feet_and_inches }
import ../../share/limits { Condition, Rating }
import ../../share/margins { tightest_limit, weight_allowed }
import ../../share/truck { Run }
import ../../share/wording

const left = 72
const top = 10
const bottom = 210
const grid_lines = 4

// `lengths` are the limits', from the shortest, and `most` is the weight at the top of the chart.
data Scale { lengths: List<Int>, column_width: Int, most: Int }

pub view LimitsChart(rating: Rating, runs: List<Run> = []) {
  live scale = Scale(rating, runs)
  live right = @scale.edge(@scale.lengths.size)

  <figure class="chart">
    <svg
      viewBox="0 0 {@right} 232"
      role="img"
      aria-label="The weight allowed within each length"
      style.min-width="{@right * 2 / 3}px"
    >
      for column, within in @scale.lengths key within {
        // Each zone is drawn from the floor, over the stricter ones.
        for condition in Condition.all.reversed() {
          y = @scale.height_of(ceiling(rating, within, condition) else @scale.most)
          <rect
            class="zone is-{condition.name}"
            x={@scale.edge(column)}
            y={y}
            width={@scale.column_width}
            height={bottom - y}
          />
        }
        <text class="reach" x={@scale.edge(column) + @scale.column_width / 2} y={bottom + 17}>
          if within == 0 { "One axle" } else { "≤ {feet_and_inches(within)}" }
        </text>
      }
      for line in 0..=grid_lines {
        weight = @scale.most * line / grid_lines
        <path d="M{left - 4} {@scale.height_of(weight)}H{@right}"/>
        <text class="weight" x={left - 8} y={@scale.height_of(weight) + 4}>
          {wording.pounds(weight)}
        </text>
      }
      for i, run in runs key i {
        x = @scale.place_of(run.span) else continue
        <circle
          cx={x}
          cy={@scale.height_of(run.weight)}
          r="3.5"
          data-tip="{wording.axles(run)}: {wording.pounds(run.weight)}"
        />
      }
    </svg>
    <figcaption class="row">
      for condition in Condition.all {
        <span class="key is-{condition.name}">{wording.title(condition)}</span>
      }
    </figcaption>
  </figure>
}

// The most that a run of this span may weigh under a condition.
fn ceiling(rating: Rating, span: Int, condition: Condition) -> Int? {
  if condition == :barred { return none }
  weight_allowed(try tightest_limit(span, rating, condition), condition)
}

fn Scale.new(rating: Rating, runs: [Run]) -> Scale {
  lengths = rating.limits.map(limit => Int(limit.within)).sorted()
  weights = rating.limits.map(limit => Int(limit.alone)) + runs.map(run => run.weight)
  step = grid_lines * 5_000
  Scale {
    lengths,
    column_width: max(64, 450 / lengths.size),
    most: ((weights.max() else 0) * 21 / 20 / step + 1) * step,
  }
}

fn Scale.edge(self, column: Int) -> Int { left + column * @column_width }
fn Scale.height_of(self, weight: Int) -> Int { bottom - weight * (bottom - top) / @most }

// A span goes in the first column that it fits, and has no place if it's longer than them all.
fn Scale.place_of(self, span: Int) -> Int? {
  column = try @lengths.find_where(within => span <= within)
  if column == 0 { return left + @column_width / 2 }
  (from, to) = (@lengths[column - 1], @lengths[column])
  @edge(column) + 6 + (span - from) * (@column_width - 12) / (to - from)
}
