// A bridge's limits, to read.
import extra/data_table
import ../../share/length { feet_and_inches }
import ../../share/limits { Rating, max_limits }

pub view LimitsTable(rating: Rating) {
  live columns = [
    data_table.column("within", "Axles within", sortable: false),
    data_table.column("normal", "Normal (lb)", sortable: false),
    data_table.column("slow", "Slowly (lb)", sortable: false),
    data_table.column("alone", "Alone (lb)", sortable: false),
  ]
  live table = data_table.table(
    rating.limits,
    limit => "{limit.within}",
    @columns,
    data_table.Query { page_size: max_limits },
  )

  <data_table.Table table={@table} label="Limits" cards={false} class="limits">
    view cell(limit, field) {
      match field {
        "within" => if limit.within == 0 { "One axle" } else { {feet_and_inches(limit.within)} }
        "normal" => "{limit.normal.with_commas()}"
        "slow" => "{limit.slow.with_commas()}"
        else => "{limit.alone.with_commas()}"
      }
    }
  </data_table.Table>
}
