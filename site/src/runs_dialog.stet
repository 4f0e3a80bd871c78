// Every run of a truck's axles against one bridge, so that anyone can check the working.
import fields
import extra/data_table
import widgets/dialog
import ../../share/crossing { condition_for_run }
import ../../share/length { feet_and_inches }
import ../../share/limits { Condition, Rating }
import ../../share/margins { tightest_limit, weight_allowed }
import ../../share/truck { Run, Truck }
import ../../share/wording
import ./badges { ConditionBadge }
import ./limits_chart { LimitsChart }

// `allowed` is the limit under the run's own condition, or for crossing alone if it's barred.
data RunRow {
  axles: Text,
  span: Int,
  weight: Int,
  allowed: Int?,
  spare: Int?,
  condition: Condition,
}

RunRow is fields.Fields

fn RunRow.new(run: Run, rating: Rating) -> RunRow {
  condition = condition_for_run(run, rating)
  allowed = tightest_limit(run.span, rating, condition).map(it => weight_allowed(it, condition))
  spare = allowed.map(most => most - run.weight)
  RunRow {
    axles: wording.axles(run),
    span: run.span,
    weight: run.weight,
    allowed,
    spare,
    condition,
  }
}

pub view RunsDialog(bridge: Str, truck: Truck, rating: Rating, on.close) {
  live runs = truck.runs()
  live rows = @runs.map(run => RunRow(run, rating))
  live columns = [
    data_table.column("axles", "Run", sortable: false),
    data_table.column("span", "Length"),
    data_table.column("weight", "Weight (lb)"),
    data_table.column("allowed", "Limit (lb)"),
    data_table.column("spare", "To spare (lb)"),
    data_table.column("condition", "Needs"),
  ]
  live table = data_table.table(@rows, row => row.axles, @columns, default_sort: "-condition,spare")

  <dialog.Dialog aria-label="Every run on {bridge}" class="runs" on.close={on.close()}>
    <div class="stack">
      <div class="row">
        <h2>"All {@runs.size} runs of axles on {bridge}"</h2>
        <button class="end" on.click={on.close()}>"Close"</button>
      </div>
      <LimitsChart rating={rating} runs={@runs}/>
      <data_table.Table table={@table} label="Runs" cards={false}>
        view cell(row, field) {
          match field {
            "axles" => "{row.axles}"
            "span" => if row.span > 0 { "{feet_and_inches(row.span)}" }
            "weight" => "{row.weight.with_commas()}"
            "allowed" => "{row.allowed?.with_commas() else "Longer than the bridge"}"
            "spare" => "{row.spare?.with_commas() else ""}"
            else => <ConditionBadge condition={row.condition}/>
          }
        }
      </data_table.Table>
      <data_table.Footer table={@table}/>
    </div>
  </dialog.Dialog>
}
