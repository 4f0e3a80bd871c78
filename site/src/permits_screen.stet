// The first screen, which lists the permits that need attention ahead of the rest.
import icons { Icon }
import locale
import extra/data_table { Column, DataTable, FilterOption, Query }
import ../../share/wording
import ../../src/account
import ../../src/permit_list { PermitList, PermitRow }
import ../../src/permits { Status }
import ./badges { ConditionBadge, StatusBadge }
import ./layout { Shell }

view PermitsScreen(
  edit search: Text = "",
  edit filter: Text = "",
  edit sort: Text = "",
  edit page: Int = 1,
  edit page_size: Int = 25,
) at "/" in Shell {
  live me = await Server.account.me()
  live found = await Server.permit_list.find(Query {
    search: @search,
    filter: @filter,
    sort: @sort,
    page: @page,
    page_size: @page_size,
  })

  // This is what's being asked for now, while `found` may still be for an earlier query. It's built
  // again, since an awaited query's arguments can use only the screen's parameters.
  live query = Query {
    search: @search,
    filter: @filter,
    sort: @sort,
    page: @page,
    page_size: @page_size,
  }

  live sees_all = @me.allowed.has(:see_all_permits)
  live shown_columns = columns(with_holder: @sees_all)
  live table = data_table.table(
    @found.page.rows,
    row => row.number,
    @shown_columns,
    @query,
    default_sort: "status",
    server_total: @found.page.total,
    is_loading: @found.page.query != @query,
    on.query: (@search, @filter, @sort, @page, @page_size) = value.parts(),
  )

  <title>"Permits"</title>
  <header>
    <hgroup>
      <h1>
        if @sees_all { "All permits" } else { "Your permits" }
      </h1>
      <p>"Each is checked against its bridges' limits as they are right now."</p>
    </hgroup>
    if @me.allowed.has(:apply) {
      <a class="button primary" href="/permits/new">
        <Icon name={icons.plus}/>"Apply for a permit"
      </a>
    }
  </header>
  if @found.page.total == 0 and not @found.page.query.is_filtered() {
    <div class="empty">
      <Icon name={icons.truck}/>
      <h2>"No permits yet"</h2>
      <p>
        if @sees_all {
          "Haulers can apply as soon as an engineer has added the bridges that they need."
        } else {
          "Enter your axles and your route, and you'll see at once how to cross each bridge."
        }
      </p>
    </div>
  } else {
    <Counts found={@found}/>
    <DataTable table={@table} label="Permit list" cell={PermitCell}/>
  }
}

fn columns(with_holder: Bool) -> List<Column> {
  statuses = Status.all.map(status => FilterOption { value: status.name, label: status.title })
  all = [
    data_table.column("load", "Load", cell_class: "wrap"),
    data_table.column("status", "Status", options: statuses),
    data_table.column("strictest", "Strictest crossing", sortable: false),
    data_table.column("holder", "Hauler"),
    data_table.column("weight", "Gross weight"),
    data_table.column("first_day", "Travel"),
    data_table.column("number", "Number"),
  ]
  all.filter(column => with_holder or column.field != "holder")
}

view Counts(found: PermitList) {
  <dl class="stats">
    <div>
      <dt>"Suspended"</dt>
      <dd class.danger={found.suspended > 0}>{found.suspended.with_commas()}</dd>
    </div>
    <div>
      <dt>"Stricter terms"</dt>
      <dd class.warning={found.tightened > 0}>{found.tightened.with_commas()}</dd>
    </div>
    <div><dt>"Valid"</dt><dd>{found.valid.with_commas()}</dd></div>
    <div><dt>"With unread changes"</dt><dd>{found.unread.with_commas()}</dd></div>
  </dl>
}

pub view PermitCell(row: PermitRow, field: Text) {
  match field {
    "load" => <a class="row-link" href="/permits/{row.number}">{row.load}</a>
    "status" => <span>
      <StatusBadge status={row.status}/>
      if row.has_unread { " " <span class="badge primary">"Unread"</span> }
    </span>
    "strictest" => if row.strictest is some(condition) { <ConditionBadge condition={condition}/> }
    "holder" => "{row.holder}"
    "weight" => "{wording.pounds(row.weight)}"
    "first_day" => "{locale.date(row.first_day, :short)} – {locale.date(row.last_day, :short)}"
    else => "{row.number}"
  }
}
