// What the scenes share. A scene starts with `play`, from main.tests, and takes the rest from here.
// The tests in share/ have the helpers for plain values: `place`, `stretch`, `singles` and `entry`.
import calls { Edit }
import test_tabs { BrowserTab }
import time { Date }
import server/scenarios {
  Checkpoint, Reply, TestClient, anonymous, as_user, becomes_true, checkpoint, last_as_reply,
}
import ../share/bridge_label { BridgeLabel }
import ../share/joining { anyone_may_join }
import ../share/length { Length }
import ../share/limits { Condition }
import ../share/place { Place, RoadName, place }
import ../share/rating_entry { LimitEntry, RatingEntry, entry }
import ../share/route { Leg, singles }
import ../share/trip { Application, TruckEntry, leg_entries }
import ../share/truck { Truck }
import ./account
import ./applications
import ./bridges { NewBridge }
import ./people
import ./permits { PermitSheet }
import ./reset
import ./roles { Role }
import ./state { Reason }

// ## People

// `Server.FILE.NAME(…)` makes the call that the page would. A client's `send` sends it and returns
// the result, or fails as it would on the page. `post_call` returns the whole reply.
pub fn joined(name: Str) -> TestClient {
  if not anyone_may_join { return invited(name).0 }
  since = checkpoint()
  _ = post_join(name, none)
  as_user(name).with_login(post_join(name, mailed_code(name, since)))
}

pub fn post_join(name: Str, code: Text?) -> Reply {
  anonymous().post_call(Server.account.join(name, "{name}@example.com", "a-password", code))
}

// The settings in `play` add an admin, who is `signed_in("admin")`.
pub fn signed_in(name: Str) -> TestClient {
  signing_in = Server.account.sign_in("{name}@example.com", "a-password")
  as_user(name).with_login(anonymous().post_call(signing_in))
}

// Returns someone whom the admin has invited, and their account's id.
pub fn invited(name: Str, role: Role = :hauler) -> (TestClient, Text) {
  (admin, since) = (signed_in("admin"), checkpoint())
  admin.send(Server.people.invite(name, "{name}@example.com", role))
  anonymous().send(Server.reset.set_password(mailed_code(name, since), "a-password"))
  (signed_in(name), id_of(admin, name))
}

pub fn an_engineer(name: Str = "eve") -> TestClient { invited(name, :engineer).0 }

pub fn id_of(staff: TestClient, name: Str) -> Text {
  everyone = staff.send(Server.people.list())
  copy (everyone.first_where(it => it.email == "{name}@example.com") else panic("not listed")).id
}

// ## Bridges

// A 40 ft bridge. Tests vary what it allows a tandem, in thousands of pounds.
pub fn tandem_limits(normal: Int, slow: Int, alone: Int) -> RatingEntry {
  entry(40, [(0, 22, 25, 28), (5, normal, slow, alone), (40, 100, 110, 120)])
}

table weights_for(condition: Condition) -> (Int, Int, Int) {
  :normal => (52_000, 60_000, 70_000)
  :slow   => (51_999, 52_000, 70_000)
  :alone  => (50_000, 51_999, 52_000)
  :barred => (40_000, 45_000, 51_999)
}

// Limits under which the truck in `over` has this condition.
pub fn limits_for(condition: Condition) -> RatingEntry {
  ((normal, slow, alone), length) = (weights_for(condition), Length { inches: 480 })
  RatingEntry { length, rows: [LimitEntry { id: 480, within: length, normal, slow, alone }] }
}

pub fn label_for(name: Str, at: Place = place("SR 9")) -> BridgeLabel {
  BridgeLabel { number: "B-{name}", name, place: at }
}

pub fn add_bridge(engineer: TestClient, name: Str, at: Place = place("SR 9")) -> Text {
  engineer.send(Server.bridges.add(NewBridge {
    label: label_for(name, at),
    entry: tandem_limits(40, 44, 48),
  }))
}

pub fn set_limits(engineer: TestClient, id: Str, limits: RatingEntry, reason: Str = "Inspected") {
  seen = RatingEntry(engineer.send(Server.bridges.one(id)).rating)
  _ = engineer.send(Server.bridges.revise(id, Edit.of(seen, limits), reason))
}

pub fn move(person: TestClient, id: Str, to: Place, reason: Reason? = "Surveyed") {
  seen = person.send(Server.bridges.one(id)).label
  _ = person.send(
    Server.bridges.relabel(id, Edit.of(seen, BridgeLabel { ..seen, place: to }), reason)
  )
}

// ## Permits

// Scenes start on March 1.
pub fn march(day: Int) -> Date { Date.of(2027, 3, day) else panic("March has no such day") }

// Five axles, of which the last two weigh `tandem` pounds together.
pub fn semi(tandem: Int) -> Truck {
  Truck {
    weights: [12_000, 15_000, 15_000, tandem / 2, tandem - tandem / 2],
    spacings: [180, 52, 360, 54],
  }
}

pub fn application(tandem: Int, route: [Text], load: Str = "Excavator") -> Application {
  Application {
    load,
    truck: TruckEntry(semi(tandem)),
    route: leg_entries(singles(route)),
    first_day: march(1),
    last_day: march(5),
  }
}

pub fn over(route: [Leg]) -> Application {
  truck = Truck { weights: [12_000, 20_000, 20_000], spacings: [180, 54] }
  Application { ..application(40_000, []), truck: TruckEntry(truck), route: leg_entries(route) }
}

pub fn get_permit(hauler: TestClient, tandem: Int, route: [Text], load: Str = "Excavator") -> Text {
  hauler.send(Server.applications.apply(application(tandem, route, load)))
}

// A permit for a tandem of 40,000 lb, from one day in March to another.
pub fn get_permit_for_days(hauler: TestClient, route: [Text], first: Int, last: Int) -> Text {
  entered = Application {
    ..application(40_000, route),
    first_day: march(first),
    last_day: march(last),
  }

  hauler.send(Server.applications.apply(entered))
}

pub fn refusal(hauler: TestClient, entered: Application) -> Text {
  _ = hauler.send(Server.applications.apply(entered)) catch e { return e.message }
  ""
}

// ## A desk to start from

pub data Roads { ann: TestClient, eve: TestClient, ids: Map<Text, Text> = Map() }

pub fn Roads.new() -> Roads {
  var roads = Roads { ann: joined("ann"), eve: an_engineer() }
  roads.add("Gorge", "SR 9", "20", :alone)
  roads.add("Mill", "SR 9", "10", :normal)
  roads.add("Quarry", "SR 9", "20.01", :barred)
  roads.add("Weir", "SR 9", "12.5", :slow)
  roads.add("Ford", "US 30", "15", :barred)
  roads
}

pub fn Roads.add(edit self, name: Str, road: RoadName, milepost: Str, condition: Condition) {
  added = NewBridge { label: label_for(name, place(road, milepost)), entry: limits_for(condition) }
  @ids[name] = @eve.send(Server.bridges.add(added))
}

pub fn Roads.id(self, name: Str) -> Text { @ids.get(name) else panic("there's no such bridge") }

pub fn Roads.singles(self, names: [Str]) -> List<Leg> { singles(names.map(name => @id(name))) }

pub fn Roads.permit(self, route: [Leg]) -> Text {
  @ann.send(Server.applications.apply(over(route)))
}

pub fn Roads.sheet(self, number: Str) -> PermitSheet { @ann.send(Server.permits.one(number)) }

// Such as "Valid: Mill normal, Weir slow".
pub fn Roads.terms(self, number: Str) -> Text {
  sheet = @sheet(number)
  crossings = sheet.crossings.map(it => Text("{it.label.name} {it.condition.name}"))
  "{sheet.status.title}: {crossings.join(", ")}"
}

// ## Mail

pub data Email { subject: Text, body: Text }

// Leaves out the blank ones.
pub fn Email.lines(self) -> List<Text> {
  @body.lines().filter(line => not line.is_blank()).map(line => Text(line))
}

// The oldest email is first.
pub data Inbox { emails: List<Email> }

pub fn inbox(name: Str, since: Checkpoint) -> Inbox {
  sent = since.outgoing_calls("MAIL {name.lower_ascii()}@example.com")
  replies = sent.map(call => last_as_reply([call]))
  Inbox { emails: replies.map(it => Email { subject: it.header("subject"), body: it.body }) }
}

// They're in alphabetical order, since warnings for different permits may come in any.
pub fn Inbox.subjects(self) -> List<Text> { @emails.map(it => it.subject).sorted() }

pub fn Inbox.newest(self) -> Email { @emails.last() else panic("no email has come") }

// Returns the code in the newest mail to them, which starts with that or with a link that ends in
// it.
pub fn mailed_code(name: Str, since: Checkpoint) -> Text {
  expect becomes_true(20s, () => not inbox(name, since).emails.is_empty())
  line = copy inbox(name, since).newest().body.lines()[0]
  Text(line.cut('#').1 else line)
}

// ## The page

pub const unreadable_length = "This must be in whole feet and inches, such as 4 ft 6 in or 54 in."

pub fn sign_in_by_form(tab: BrowserTab, name: Str, password: Str) {
  tab.type("Email", "{name}@example.com")
  tab.type("Password", password)
  tab.click("Sign in")
}

// Enters axles of 12,000, 21,000 and 21,000 lb.
pub fn enter_dump_truck(tab: BrowserTab) {
  tab.type("Load", "Gravel")
  for axle in ["5", "4", "3"] { tab.click("Remove axle {axle}") }
  tab.type("Weight of axle 1", "12000")
  tab.type("Weight of axle 2", "21,000")
  tab.type("Spacing of axle 2", "15 ft")
  tab.click("Add an axle")
  tab.type("Spacing of axle 3", "4'6")
}

// Enters the truck that `Roads` is made for.
pub fn open_application(roads: Roads) -> BrowserTab {
  tab = roads.ann.open_tab("/permits/new")
  enter_dump_truck(tab)
  for axle in [2, 3] { tab.type("Weight of axle {axle}", "20000") }
  tab.type("Spacing of axle 3", "4 ft. 6 in.")
  tab
}

pub fn pick(tab: BrowserTab, bridge: Str) {
  tab.type("Add a bridge", bridge)
  tab.press_in("Add a bridge", "enter")
}
