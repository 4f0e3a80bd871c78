// Plays generated days at the desk against the real server, and against a plain model that keeps
// each permit's terms up to date as it goes. The model calls none of the desk's own arithmetic.
import extra/data_table { Query }
import server/scenarios {
  Checkpoint, PeerResponse, TestClient, checkpoint, kill, move_clock, set_peer, start, wait,
}
import ../share/limits { Condition }
import ../share/trip { Application }
import ./account { joined }
import ./applications { application, march }
import ./bridges { add_bridge, an_engineer, set_limits, tandem_limits }
import ./main { play }
import ./permit_list
import ./permits { Status }
import ./warnings { subjects_for }

type Hauler = ann | bo
type BridgeIndex = Int where 0 <= it < 5

// A load of 0 has a tandem of 40,000 lb, which is the normal limit of a bridge with no wear. Each
// step adds 4,000 lb to the load or takes it off the limits, and so makes a crossing one stricter.
type Load = Int where 0 <= it <= 2
type Wear = Int where 0 <= it <= 2

fn condition(load: Load, wear: Wear) -> Condition { Condition.all[min(load + wear, 3)] }

// The route runs from `from` through the last bridge.
data Plan { hauler: Hauler, load: Load, from: BridgeIndex, starts_tomorrow: Bool }

type Trouble = down | busy | refusing

table response(trouble: Trouble) -> PeerResponse {
  :down     => :down
  :busy     => :status(451)
  :refusing => :status(552)
}

type Step =
  | apply(Plan)
  | revise(BridgeIndex, Wear)
  | confirm(u8)
  | surrender(u8)
  | next_day
  | crash
  | break_relay(Trouble)
  | mend_relay

type Steps = List<Step> where 10 <= it.size <= 16

data ModelPermit {
  number: Text,
  plan: Plan,
  first_day: Int,
  conditions: List<Condition>,
  mildest: List<Condition>,
  changes: List<(Condition, Condition)> = [],  // the newest first
  unread: Int = 0,
  unsent_warnings: Size = 0,
  is_surrendered: Bool = false,
}

// Each permit lasts two days.
fn ModelPermit.is_open(self, day: Int) -> Bool { not @is_surrendered and day <= @first_day + 1 }

fn ModelPermit.status(self, day: Int) -> Status {
  if @is_surrendered { return :surrendered }
  if not @is_open(day) { return :expired }
  if @conditions.has(:barred) { return :suspended }
  if @conditions == @mildest {
    return if day < @first_day { :upcoming } else { :valid }
  }

  if day < @first_day { :upcoming_tightened } else { :tightened }
}

data Desk {
  haulers: List<TestClient>,
  engineer: TestClient,
  bridge_ids: List<Text>,
  wear: List<Wear> = [0, 0, 0, 0, 0],
  day: Int = 1,
  issued: List<ModelPermit> = [],
  is_relay_working: Bool = true,
}

fn Desk.apply(edit self, plan: Plan) {
  first_day = if plan.starts_tomorrow { @day + 1 } else { @day }
  applying = Server.applications.apply(Application {
    ..application(40_000 + 4_000 * plan.load, @bridge_ids[plan.from..]),
    first_day: march(first_day),
    last_day: march(first_day + 1),
  })

  conditions = @wear[plan.from..].map(wear => condition(plan.load, wear))
  if conditions.has(:barred) {
    expect @haulers[Int(plan.hauler)].send(applying) fails e and e.message.contains("can't cross")
    return
  }

  number = @haulers[Int(plan.hauler)].send(applying)
  @issued.push(ModelPermit { number, plan, first_day, conditions, mildest: conditions })
}

fn Desk.revise(edit self, bridge: BridgeIndex, wear: Wear) {
  if wear == @wear[bridge] { return }
  set_limits(
    @engineer,
    @bridge_ids[bridge],
    tandem_limits(40 - 4 * wear, 44 - 4 * wear, 48 - 4 * wear),
  )
  @wear[bridge] = wear
  for edit permit in @issued {
    if bridge < permit.plan.from { continue }
    at = bridge - permit.plan.from
    (was, now) = (permit.conditions[at], condition(permit.plan.load, wear))
    if now == was { continue }

    permit.conditions[at] = now
    if Int(now) < Int(permit.mildest[at]) { permit.mildest[at] = now }
    permit.changes.insert(0, (was, now))
    permit.unread += 1
    if Int(now) > Int(was) and permit.is_open(@day) { permit.unsent_warnings += 1 }
  }
}

fn Desk.confirm(edit self, at: Int) {
  edit permit = @issued[at]
  holder = @haulers[Int(permit.plan.hauler)]
  newest = holder.send(Server.permits.one(permit.number)).changes.first()?.serial else return
  holder.send(Server.permits.confirm_reading(permit.number, newest))
  permit.unread = 0
}

fn Desk.surrender(edit self, at: Int) {
  edit permit = @issued[at]
  @haulers[Int(permit.plan.hauler)].send(Server.permits.surrender(permit.number))
  permit.is_surrendered = true
}

fn Desk.take_step(edit self, step: Step) {
  match step {
    :apply(plan) => @apply(plan)
    :revise(bridge, wear) => @revise(bridge, wear)
    :confirm(choice) => @confirm(Int(choice) % @issued.size)
    :surrender(choice) => @surrender(Int(choice) % @issued.size)
    :next_day => {
      move_clock(24h)
      @day += 1
    }
    :crash => {
      kill()
      start([])
    }
    :break_relay(trouble) => {
      set_peer("smtp", response(trouble), optional: true)
      @is_relay_working = false
    }
    :mend_relay => {
      set_peer("smtp", :ok)
      if not @is_relay_working { wait(15m) }
      @is_relay_working = true
    }
  }
}

// Each warning goes out once, and says what's true of the whole permit at the time that it does.
fn Desk.expect_mail(edit self, since: Checkpoint) {
  wait(5s)
  if not @is_relay_working { return }
  for hauler in Hauler.all {
    var expected = List<Text>()
    for edit permit in @issued {
      if permit.plan.hauler != hauler { continue }
      count = replace(edit permit.unsent_warnings, 0)
      news = match permit.status(@day) {
        :suspended => "is suspended"
        :tightened | :upcoming_tightened => "has stricter terms"
        else => continue
      }

      expected += List.filled(count, Text("Permit {permit.number} {news}"))
    }

    expect subjects_for(hauler.name, since) == expected.sorted()
  }
}

fn Desk.expect_to_see(self, reader: TestClient, expected: [ModelPermit]) {
  found = reader.send(Server.permit_list.find(Query { page_size: 25 }))
  statuses = expected.map(it => it.status(@day))
  expect found.page.total == expected.size
  expect found.valid == statuses.count(it => it == :valid)
  expect found.tightened == statuses.count(it => it is :tightened | :upcoming_tightened)
  expect found.suspended == statuses.count(it => it == :suspended)
  expect found.unread == expected.count(it => it.is_open(@day) and it.unread > 0)

  // Filtering by a count's status finds all that it counts.
  for (status, count) in [
    (Status.valid, found.valid),
    (Status.tightened, found.tightened),
    (Status.suspended, found.suspended),
  ] {
    filtering = Server.permit_list.find(Query { filter: "status:{status.name}" })
    expect reader.send(filtering).page.total == count
  }

  for permit in expected {
    unread = if permit.is_open(@day) { permit.unread } else { 0 }
    row = found.page.rows.first_where(it => it.number == permit.number)
    expect row?.status == permit.status(@day) and row?.has_unread == (unread > 0)

    sheet = reader.send(Server.permits.one(permit.number))
    expect sheet.status == permit.status(@day)
    expect sheet.crossings.map(it => it.condition) == permit.conditions
    expect sheet.crossings.map(it => it.mildest_ever) == permit.mildest
    expect sheet.changes.map(it => (it.was, it.now)) == permit.changes
    expect sheet.changes.map(it => it.is_unread)
      == List.filled_by(permit.changes.size, i => i < unread)
  }
}

test "permits, their histories, the lists and the mail agree with a plain model" (steps: Steps)
    with scenarios {
  set_time_limit(5m)
  play(() => {
    engineer = an_engineer()
    var desk = Desk {
      haulers: [joined("ann"), joined("bo")],
      engineer,
      bridge_ids: ["Ash", "Birch", "Cedar", "Dock", "Elm"].map(name => add_bridge(engineer, name)),
    }

    desk.apply(Plan { hauler: :ann, load: 1, from: 0, starts_tomorrow: true })
    desk.apply(Plan { hauler: :bo, load: 2, from: 0, starts_tomorrow: false })
    for step in steps + [Step.mend_relay] {
      since = checkpoint()
      desk.take_step(step)
      desk.expect_mail(since)
      for hauler in Hauler.all {
        desk.expect_to_see(
          desk.haulers[Int(hauler)],
          desk.issued.filter(it => it.plan.hauler == hauler),
        )
      }
    }

    desk.expect_to_see(engineer, desk.issued)
  })
}
