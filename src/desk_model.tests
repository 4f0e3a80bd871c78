// Plays generated days at the desk against the real server, and against a plain model that keeps
// each permit's terms up to date as it goes. The model calls none of the desk's own arithmetic.
import extra/data_table { Query }
import server/scenarios {
  Checkpoint, PeerResponse, TestClient, checkpoint, kill, move_clock, set_peer, start, wait,
}
import ../share/limits { Condition }
import ../share/place { Place, RoadName, place }
import ../share/rating_entry { RatingEntry }
import ../share/route { Leg, stretch }
import ./applications
import ./helpers {
  add_bridge, an_engineer, application, inbox, joined, move, semi, set_limits, sheet_of,
  tandem_limits,
}
import ./main { play }
import ./permit_counts { PermitCount }
import ./permit_list
import ./permit_preview
import ./permits { Status }
import ./terms { Cause }

type Hauler = ann | bo
type BridgeIndex = Int where 0 <= it < 5

// A load of 0 has a tandem of 40,000 lb, which is the normal limit of a bridge with no wear. Each
// step adds 4,000 lb to the load or takes it off the limits, and so makes a crossing one stricter.
type Load = Int where 0 <= it <= 2
type Wear = Int where 0 <= it <= 2

fn condition(load: Load, wear: Wear) -> Condition { Condition.all[min(load + wear, 3)] }

// Engineers and haulers spell each road differently.
table Highway | signed: RoadName | typed: RoadName {
  state       | "SR 9"           | "sr-9"
  federal     | "U.S. 30"        | "us30"
}

type Mile = Int where 0 <= it <= 3
type Span = Int where 1 <= it <= 3

data Spot { road: Highway, mile: Mile? }

fn Spot.place(self) -> Place { place(@road.signed, @mile.map(it => Text("{it}")) else "") }

// Bridges are added in this order, which isn't the alphabet's.
const names: List<Text> = ["Elm", "birch", "Dock", "Ash", "Cedar", "Gum", "alder", "Fir"]

data ModelBridge { id: Text, spot: Spot, wear: Wear }

data Drive { road: Highway, from: Mile, span: Span }

// The mileposts that it passes, in order.
fn Drive.miles(self) -> List<Int> {
  to = (@from + @span) % 4
  List.filled_by((to - @from).abs() + 1, i => if to > @from { @from + i } else { @from - i })
}

// The route is a stretch, the single bridges from `from` through the fifth, and another stretch.
data Plan {
  hauler: Hauler,
  load: Load,
  first: Drive?,
  from: BridgeIndex?,
  last: Drive?,
  starts_tomorrow: Bool,
}

type ModelLeg = single(Int) | drive(Drive)

fn Plan.legs(self) -> List<ModelLeg> {
  var legs = List<ModelLeg>()
  if @first is some(drive) { legs.push(:drive(drive)) }
  for bridge in (@from else 5)..5 { legs.push(:single(bridge)) }
  if @last is some(drive) { legs.push(:drive(drive)) }
  legs
}

// Drives a leg a mile at a time, and gives the index of each bridge that it comes to.
fn met_on(leg: ModelLeg, bridges: [ModelBridge]) -> List<Int> {
  match leg {
    :single(bridge) => [bridge]
    :drive(drive) => {
      all = List.filled_by(bridges.size, i => Int(i)).sorted_by(i => names[i].lower_ascii())
      on_road = all.filter(i => bridges[i].spot.road == drive.road)
      on_road.filter(i => bridges[i].spot.mile is none)
        + drive.miles().flat_map(mile => on_road.filter(i => bridges[i].spot.mile == mile))
    }
  }
}

fn Plan.route(self, bridges: [ModelBridge]) -> List<Int> {
  Set.of(@legs().flat_map(leg => met_on(leg, bridges))).into_list()
}

// Has one for every bridge that there will ever be, which is normal while it's off the route.
fn Plan.conditions(self, bridges: [ModelBridge]) -> List<Condition> {
  route = @route(bridges)
  List.filled_by(names.size, i => if route.has(i) {
    condition(@load, bridges[i].wear)
  } else {
    :normal
  })
}

type Trouble = down | busy | refusing

table response(trouble: Trouble) -> PeerResponse {
  :down     => :down
  :busy     => :status(451)
  :refusing => :status(552)
}

type Step =
  | apply(Plan)
  | revise(u8, Wear)
  | add(Spot, Wear)
  | move(u8, Spot)
  | confirm(u8)
  | surrender(u8)
  | next_day
  | crash
  | break_relay(Trouble)
  | mend_relay

type Steps = List<Step> where 12 <= it.size <= 20

data ModelPermit {
  number: Text,
  plan: Plan,
  first_day: Int,
  route: List<Int>,
  conditions: List<Condition>,
  mildest: List<Condition>,
  changes: List<(Cause, Condition, Condition)> = [],  // the newest first
  unread: Int = 0,
  has_unsent_warning: Bool = false,
  is_surrendered: Bool = false,
}

// Each permit lasts two days.
fn ModelPermit.is_open(self, day: Int) -> Bool { not @is_surrendered and day <= @first_day + 1 }

fn ModelPermit.status(self, day: Int) -> Status {
  if @is_surrendered { return :surrendered }
  if not @is_open(day) { return :expired }
  if @conditions.has(:barred) { return :suspended }
  if @conditions == @mildest {
    return if day < @first_day { :upcoming } else { :valid }
  }

  if day < @first_day { :upcoming_tightened } else { :tightened }
}

data ModelDesk {
  haulers: List<TestClient>,
  engineer: TestClient,
  bridges: List<ModelBridge> = [],
  day: Int = 1,
  issued: List<ModelPermit> = [],
  is_relay_working: Bool = true,
}

fn ModelDesk.to_leg(self, leg: ModelLeg) -> Leg {
  match leg {
    :single(bridge) => :bridge(@bridges[bridge].id)
    :drive(it) => stretch(it.road.typed, "{it.from}", "{it.miles().last() else never}")
  }
}

fn ModelDesk.refusal_of(self, plan: Plan) -> Str? {
  if plan.legs().is_empty() { return "Add the bridges" }
  for drive in [plan.first, plan.last].filter_map(it => it) {
    if not @bridges.any(it => it.spot.road == drive.road) { return "No bridge is on" }
  }

  if plan.route(@bridges).is_empty() { return "has no bridges" }
  if plan.conditions(@bridges).has(:barred) { "can't cross" } else { none }
}

fn ModelDesk.apply(edit self, plan: Plan) {
  first_day = if plan.starts_tomorrow { @day + 1 } else { @day }
  (truck, legs) = (semi(40_000 + 4_000 * plan.load), plan.legs().map(leg => @to_leg(leg)))
  applying = Server.applications.apply(application(truck, legs, days: (first_day, first_day + 1)))

  if @refusal_of(plan) is some(why) {
    expect @haulers[Int(plan.hauler)].send(applying) fails e and e.message.contains(why)
    return
  }

  number = @haulers[Int(plan.hauler)].send(applying)
  (route, conditions) = (plan.route(@bridges), plan.conditions(@bridges))
  @issued.push(ModelPermit { number, plan, first_day, route, conditions, mildest: conditions })
}

fn worn(wear: Wear) -> RatingEntry { tandem_limits(40 - 4 * wear, 44 - 4 * wear, 48 - 4 * wear) }

fn ModelDesk.add(edit self, spot: Spot, wear: Wear) {
  name = names.get(@bridges.size) else return
  id = add_bridge(@engineer, name, spot.place(), worn(wear))
  @bridges.push(ModelBridge { id, spot, wear })
  @follow(@bridges.size - 1)
}

fn ModelDesk.move(edit self, bridge: Int, spot: Spot) {
  move(@engineer, @bridges[bridge].id, spot.place())
  @bridges[bridge].spot = spot
  @follow(bridge)
}

fn ModelDesk.revise(edit self, bridge: Int, wear: Wear) {
  if wear == @bridges[bridge].wear { return }
  set_limits(@engineer, @bridges[bridge].id, worn(wear))
  @bridges[bridge].wear = wear
  @follow(bridge)
}

// Brings every permit up to date with a bridge that has just changed.
fn ModelDesk.follow(edit self, bridge: Int) {
  for edit permit in @issued {
    was_on = permit.route.has(bridge)
    permit.route = permit.plan.route(@bridges)
    (was, now) = (permit.conditions[bridge], permit.plan.conditions(@bridges)[bridge])
    if now == was { continue }

    cause = if not was_on {
      Cause.joined
    } else if permit.route.has(bridge) {
      :new_limits
    } else {
      :left
    }

    permit.conditions[bridge] = now
    if Int(now) < Int(permit.mildest[bridge]) { permit.mildest[bridge] = now }
    permit.changes.insert(0, (cause, was, now))
    permit.unread += 1
    if Int(now) > Int(was) and permit.is_open(@day) { permit.has_unsent_warning = true }
  }
}

fn ModelDesk.confirm(edit self, at: Int) {
  edit permit = @issued[at]
  holder = @haulers[Int(permit.plan.hauler)]
  newest = sheet_of(holder, permit.number).changes.first()?.serial else return
  holder.send(Server.permits.confirm_reading(permit.number, newest))
  permit.unread = 0
}

fn ModelDesk.surrender(edit self, at: Int) {
  edit permit = @issued[at]
  @haulers[Int(permit.plan.hauler)].send(Server.permits.surrender(permit.number))
  permit.is_surrendered = true
}

fn ModelDesk.take_step(edit self, step: Step) {
  match step {
    :apply(plan) => @apply(plan)
    :revise(bridge, wear) => @revise(Int(bridge) % @bridges.size, wear)
    :add(spot, wear) => @add(spot, wear)
    :move(bridge, spot) => @move(Int(bridge) % @bridges.size, spot)
    :confirm(choice) => @confirm(Int(choice) % @issued.size)
    :surrender(choice) => @surrender(Int(choice) % @issued.size)
    :next_day => {
      move_clock(24h)
      @day += 1
    }
    :crash => {
      kill()
      start([])
    }
    :break_relay(trouble) => {
      set_peer("smtp", response(trouble), optional: true)
      @is_relay_working = false
    }
    :mend_relay => {
      set_peer("smtp", :ok)
      if not @is_relay_working { wait(15m) }
      @is_relay_working = true
    }
  }
}

// A permit's waiting warnings go as one email, which says what's true of the whole permit then.
fn ModelDesk.expect_mail(edit self, since: Checkpoint) {
  wait(5s)
  if not @is_relay_working { return }
  for hauler in Hauler.all {
    var expected = List<Text>()
    for edit permit in @issued {
      if permit.plan.hauler != hauler { continue }
      if not replace(edit permit.has_unsent_warning, false) { continue }
      news = match permit.status(@day) {
        :suspended => "is suspended"
        :tightened | :upcoming_tightened => "has stricter terms"
        else => continue
      }

      expected.push("Permit {permit.number} {news}")
    }

    expect inbox(hauler.name, since).subjects() == expected.sorted()
  }
}

fn ModelDesk.expect_to_see(self, reader: TestClient, expected: [ModelPermit]) {
  found = reader.send(Server.permit_list.find(Query { page_size: 25 }))
  statuses = expected.map(it => it.status(@day))
  expect found.page.total == expected.size
  expect found.valid == statuses.count(it => it == :valid)
  expect found.tightened == statuses.count(it => it is :tightened | :upcoming_tightened)
  expect found.suspended == statuses.count(it => it == :suspended)
  expect found.unread == expected.count(it => it.is_open(@day) and it.unread > 0)

  // Filtering by a count's status finds all that it counts.
  for (status, count) in [
    (Status.valid, found.valid),
    (Status.tightened, found.tightened),
    (Status.suspended, found.suspended),
  ] {
    filtering = Server.permit_list.find(Query { filter: "status:{status.name}" })
    expect reader.send(filtering).page.total == count
  }

  for permit in expected {
    unread = if permit.is_open(@day) { permit.unread } else { 0 }
    row = found.page.rows.first_where(it => it.number == permit.number)
    expect row?.status == permit.status(@day) and row?.has_unread == (unread > 0)

    sheet = sheet_of(reader, permit.number)
    expect sheet.status == permit.status(@day)
    expect sheet.crossings.map(it => (Text(it.label.name), it.condition, it.mildest_ever))
      == permit.route.map(i => (names[i], permit.conditions[i], permit.mildest[i]))
    expect sheet.restricted == permit.plan.legs().map(leg => {
      met_on(leg, @bridges).filter(i => permit.conditions[i] != :normal).map(i => @bridges[i].id)
    })

    expect sheet.changes.map(it => (it.cause, it.was, it.now)) == permit.changes
    expect sheet.changes.map(it => it.is_unread)
      == List.filled_by(permit.changes.size, i => i < unread)
  }
}

fn ModelDesk.expect_counts(self, reader: TestClient, expected: [ModelPermit]) {
  counts = reader.send(Server.permit_counts.by_bridge())
  for i, bridge in @bridges {
    over = expected.filter(it => it.is_open(@day) and it.route.has(i))
    restricted = over.count(it => it.conditions[i] != :normal)
    expect (counts.first_where(it => it.id == bridge.id)?.permits else PermitCount {})
      == PermitCount { open: over.size, restricted }
  }
}

test "permits, their histories, the lists and the mail agree with a plain model" (steps: Steps)
    with scenarios {
  set_time_limit(5m)
  play(() => {
    engineer = an_engineer()
    var desk = ModelDesk { haulers: [joined("ann"), joined("bo")], engineer }
    for mile in [0, 1, 1, 3] { desk.add(Spot { road: :state, mile }, 0) }
    desk.add(Spot { road: :federal, mile: none }, 0)

    singly = Plan { hauler: :ann, load: 1, first: none, from: 0, last: none, starts_tomorrow: true }
    desk.apply(singly)
    desk.apply(Plan { ..singly, hauler: :bo, load: 2, starts_tomorrow: false })
    desk.apply(Plan { ..singly, first: Drive { road: :state, from: 1, span: 1 }, from: none })
    desk.apply(Plan {
      hauler: :bo,
      load: 1,
      first: Drive { road: :state, from: 3, span: 2 },
      from: none,
      last: Drive { road: :federal, from: 0, span: 2 },
      starts_tomorrow: false,
    })

    for step in steps + [Step.mend_relay] {
      since = checkpoint()
      desk.take_step(step)
      desk.expect_mail(since)
      for hauler in Hauler.all {
        own = desk.issued.filter(it => it.plan.hauler == hauler)
        desk.expect_to_see(desk.haulers[Int(hauler)], own)
        desk.expect_counts(desk.haulers[Int(hauler)], own)
      }

      desk.expect_counts(engineer, desk.issued)
    }

    desk.expect_to_see(engineer, desk.issued)
    for i, bridge in desk.bridges {
      over = desk.issued.filter(it => it.is_open(desk.day) and it.route.has(i))
      expect engineer.send(Server.permit_list.over_bridge(bridge.id)).map(it => it.permit.number)
        == over.map(it => it.number).sorted()

      preview = engineer.send(Server.permit_preview.of_limits(bridge.id, worn(1).to_rating()))
      outcomes = over.map(it => (Int(it.conditions[i]), Int(condition(it.plan.load, 1))))
      expect [preview.suspended, preview.stricter, preview.milder, preview.unchanged] == [
        outcomes.count(((was, now)) => was < now and now == 3),
        outcomes.count(((was, now)) => was < now and now < 3),
        outcomes.count(((was, now)) => was > now),
        outcomes.count(((was, now)) => was == now),
      ]
    }
  })
}
