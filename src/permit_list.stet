// The list of permits, a page at a time: a hauler's own, or everyone's for the state's staff.
import fields
import text_search
import time { Date }
import extra/data_table { Query, ServerPage }
import server/backend { Now, ServerZone, User }
import ../share/crossing { condition_for, strictest }
import ../share/limits { Condition }
import ./access { HeldPermit }
import ./account
import ./bridges
import ./calendar { today }
import ./state { Permit, Revision, State }
import ./terms { Status, spec_status, spec_will_cross }

pub data PermitRow {
  number: Text,
  load: Text,
  holder: Text,
  weight: Int,
  first_day: Date,
  last_day: Date,
  status: Status,
  strictest: Condition?,  // It's none once the permit has ended.
  has_unread: Bool,
}

pub PermitRow is fields.Fields

// The row is for a permit that the user may see, and gives its standing under the current limits.
spec fn PermitRow.is_right(self, db: State, user: User, date: Date) -> Bool {
  access.visible(db, user, @number) is some(saved) and @describes(db, saved, date)
}

spec fn PermitRow.describes(self, db: State, permit: Permit, date: Date) -> Bool {
  @status == spec_status(db, permit, date)
    and @weight == permit.trip.truck.weights.sum()
    and @first_day == permit.trip.first_day
    and @last_day == permit.trip.last_day
    and match @strictest {
      some(condition) => terms.is_strictest(condition, db, permit)
      none => @status is :expired | :surrendered
    }
}

// The counts are of all the permits that the user may see, whatever they've searched for.
pub data PermitList {
  page: ServerPage<PermitRow>,
  valid: Int,
  tightened: Int,
  suspended: Int,
  unread: Int,
}

export query find(user: User, now: Now, zone: ServerZone, db: State, query: Query) -> PermitList {
  spec state_date = zone.to_local(now).date
  claim if succeeds {
    every row in result.page.rows { row.is_right(db, user, state_date) }
  }

  claim if succeeds {
    statuses = access.numbers(db, user).map(number => status_of(db, number, state_date))
    result.valid == statuses.count(it => it is some(:valid))
      and result.tightened == statuses.count(it => it is some(:tightened | :upcoming_tightened))
      and result.suspended == statuses.count(it => it is some(:suspended))
      and result.page.total <= statuses.size
  }

  date = today(now, zone)
  rows = all_rows(db, user, date)

  // The counts follow from this.
  prove rows.map(row => some(row.status))
    == access.numbers(db, user).map(number => status_of(db, number, state_date))

  asked = shortened(query)
  PermitList {
    page: query.page_of(in_order(matching(rows, asked), asked)),
    valid: rows.count(row => row.status == :valid),
    tightened: rows.count(row => counted_as(row.status) == :tightened),
    suspended: rows.count(row => row.status == :suspended),
    unread: rows.count(row => row.has_unread),
  }
}

pub fn all_rows(db: State, user: User, date: Date) -> List<PermitRow> {
  access.numbers(db, user).map(number => row_for(db, access.listed(db, user, number), date))
}

spec fn status_of(db: State, number: Text, date: Date) -> Status? {
  spec_status(db, try db.saved_permit(number), date)
}

// `condition` is how the truck has to cross this one bridge.
pub data PermitOverBridge { permit: PermitRow, condition: Condition }

pub PermitOverBridge is fields.Fields

export query over_bridge(
  user: User,
  now: Now,
  zone: ServerZone,
  db: State,
  id: Text,
) -> List<PermitOverBridge> {
  spec state_date = zone.to_local(now).date
  claim if succeeds {
    every it in result {
      it.permit.is_right(db, user, state_date)
        and access.visible(db, user, it.permit.number) is some(saved)
        and spec_will_cross(db, saved, id, state_date)
        and terms.spec_condition(db, saved, id) == it.condition
    }
  }

  claim if succeeds {
    every number: Text {
      if access.visible(db, user, number) is some(saved)
          and spec_will_cross(db, saved, id, state_date) {
        any it in result { it.permit.number == number }
      }
    }
  }

  (bridge, date) = (bridges.find(db, id), today(now, zone))
  access.numbers(db, user)
    .map(number => row_over(db, access.listed(db, user, number), id, bridge.latest(), date))
    .filter_map(row => row)
}

fn row_over(
  db: State,
  held: HeldPermit,
  bridge_id: Text,
  latest: Revision,
  date: Date,
) -> PermitOverBridge? {
  proved require db.current_place(bridge_id) == some(latest.place)
  claim (result is not none) == spec_will_cross(db, held.permit, bridge_id, date)
  claim if result is some(it) {
    it.permit.number == held.number
      and it.permit.describes(db, held.permit, date)
      and it.condition == condition_for(held.permit.trip.truck, latest.rating)
  }

  if not terms.will_cross(held.permit, bridge_id, latest.place, date) { return none }
  PermitOverBridge {
    permit: row_for(db, held, date),
    condition: condition_for(held.permit.trip.truck, latest.rating),
  }
}

fn row_for(db: State, held: HeldPermit, date: Date) -> PermitRow {
  claim result.number == held.number and result.describes(db, held.permit, date)

  HeldPermit { number, holder_id, permit } = held

  // Most permits have ended, and those needn't be checked against their bridges for this list.
  is_open = terms.is_open(permit, date)
  crossings = if is_open { terms.crossings(db, permit) } else { [] }
  PermitRow {
    number,
    load: permit.trip.load,
    holder: account.name_of(db, holder_id),
    weight: permit.trip.truck.whole().weight,
    first_day: permit.trip.first_day,
    last_day: permit.trip.last_day,
    status: terms.status(permit, crossings, date),
    strictest: if is_open { strictest(crossings.map(it => it.condition)) } else { none },
    has_unread: is_open and terms.changes(db, permit, date).any(it => it.is_unread),
  }
}

table counted_as(status: Status) -> Status {
  :upcoming_tightened => :tightened
  else                => status
}

// That's more than all of a row's words. Megabytes of search or filter would take minutes to apply.
const max_query_bytes = 1_000

fn shortened(query: Query) -> Query {
  Query {
    ..query,
    search: query.search.first_bytes(max_query_bytes),
    filter: query.filter.first_bytes(max_query_bytes),
    sort: query.sort.first_bytes(max_query_bytes),
  }
}

fn matching(rows: [PermitRow], query: Query) -> List<PermitRow> {
  claim every row in result { rows.has(row) }

  (words, statuses) = (query.search_words(), query.filter_values("status"))
  rows.filter(row => {
    (statuses.is_empty()
        or statuses.has(row.status.name)
        or statuses.has(counted_as(row.status).name))
      and words.all(word => text_search.contains("{row.load} {row.number} {row.holder}", word))
  })
}

// Rows that tie have the latest travel first, in either direction.
fn in_order(take rows: List<PermitRow>, query: Query) -> List<PermitRow> {
  claim is_permutation(result, rows)

  order = query.order("status")
  rows.sort_by(row => row.first_day)
  if not order.is_descending { rows.reverse() }
  match order.field {
    "load" => rows.sort_by(row => text_search.fold(row.load))
    "number" => rows.sort_by(row => row.number[..])
    "holder" => rows.sort_by(row => text_search.fold(row.holder))
    "weight" => rows.sort_by(row => row.weight)
    "first_day" => rows.sort_by(row => row.first_day)
    else => rows.sort_by(row => Int(row.status))
  }

  if order.is_descending { rows.reverse() }
  rows
}
