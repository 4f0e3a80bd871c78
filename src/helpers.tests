// What the scenes share. A scene starts with `play`, from main.tests, and takes the rest from here.
// The tests in share/ have the helpers for plain values: `place`, `stretch`, `singles` and `entry`.
import calls { Edit }
import test_tabs { BrowserTab }
import time { Date }
import server/scenarios {
  Checkpoint, Reply, TestClient, anonymous, as_user, becomes_true, checkpoint, last_as_reply,
}
import ../share/bridge_label { BridgeLabel }
import ../share/joining { anyone_may_join }
import ../share/length { Length }
import ../share/limits { Condition }
import ../share/place { Place, place }
import ../share/rating_entry { LimitEntry, RatingEntry, entry }
import ../share/route { Leg }
import ../share/trip { Application, TruckEntry, leg_entries }
import ../share/truck { Truck }
import ./account
import ./applications
import ./bridges { NewBridge }
import ./people
import ./permits { PermitSheet }
import ./reset
import ./roles { Role }
import ./state { Reason }

// ## People

// `Server.FILE.NAME(…)` makes the call that the page would. A client's `send` sends it and returns
// the result, or fails as it would on the page. `post_call` returns the whole reply.
pub fn joined(name: Str) -> TestClient {
  if not anyone_may_join { return invited(name).0 }
  since = checkpoint()
  _ = post_join(name, none)
  as_user(name).with_login(post_join(name, mailed_code(name, since)))
}

pub fn post_join(name: Str, code: Text?) -> Reply {
  anonymous().post_call(Server.account.join(name, "{name}@example.com", "a-password", code))
}

// The settings in `play` add an admin, who is `signed_in("admin")`.
pub fn signed_in(name: Str) -> TestClient {
  signing_in = Server.account.sign_in("{name}@example.com", "a-password")
  as_user(name).with_login(anonymous().post_call(signing_in))
}

// Returns someone whom the admin has invited, and their account's id.
pub fn invited(name: Str, role: Role = :hauler) -> (TestClient, Text) {
  (admin, since) = (signed_in("admin"), checkpoint())
  admin.send(Server.people.invite(name, "{name}@example.com", role))
  anonymous().send(Server.reset.set_password(mailed_code(name, since), "a-password"))
  (signed_in(name), id_of(admin, name))
}

pub fn an_engineer(name: Str = "eve") -> TestClient { invited(name, :engineer).0 }

pub fn id_of(staff: TestClient, name: Str) -> Text {
  everyone = staff.send(Server.people.list())
  copy (everyone.first_where(it => it.email == "{name}@example.com") else panic("not listed")).id
}

// ## Trucks, and limits to go with them

// Five axles, of which the last two weigh `tandem` pounds together.
pub fn semi(tandem: Int) -> Truck {
  Truck {
    weights: [12_000, 15_000, 15_000, tandem / 2, tandem - tandem / 2],
    spacings: [180, 52, 360, 54],
  }
}

// A 40 ft bridge. Tests vary what it allows a semi's tandem, in thousands of pounds.
pub fn tandem_limits(normal: Int, slow: Int, alone: Int) -> RatingEntry {
  entry(40, [(0, 22, 25, 28), (5, normal, slow, alone), (40, 100, 110, 120)])
}

// Use this truck where only its conditions matter, and not the figures.
pub const dump_truck = Truck { weights: [12_000, 20_000, 20_000], spacings: [180, 54] }

// A 40 ft bridge at which the dump truck has this condition.
pub fn limits_for(condition: Condition) -> RatingEntry {
  ((normal, slow, alone), length) = (weights_for(condition), Length { inches: 480 })
  RatingEntry { length, rows: [LimitEntry { id: 480, within: length, normal, slow, alone }] }
}

table weights_for(condition: Condition) -> (Int, Int, Int) {
  :normal => (52_000, 60_000, 70_000)
  :slow   => (51_999, 52_000, 70_000)
  :alone  => (50_000, 51_999, 52_000)
  :barred => (40_000, 45_000, 51_999)
}

// ## Bridges

pub fn label_for(name: Str, at: Place = place("SR 9")) -> BridgeLabel {
  BridgeLabel { number: "B-{name}", name, place: at }
}

// Returns its id.
pub fn add_bridge(
  engineer: TestClient,
  name: Str,
  at: Place = place("SR 9"),
  limits: RatingEntry = tandem_limits(40, 44, 48),
  number: Str? = none,
) -> Text {
  label = if number is some(given) {
    BridgeLabel { number: given, name, place: at }
  } else {
    label_for(name, at)
  }

  engineer.send(Server.bridges.add(NewBridge { label, entry: limits }))
}

pub fn set_limits(engineer: TestClient, id: Str, limits: RatingEntry, reason: Str = "Inspected") {
  seen = RatingEntry(engineer.send(Server.bridges.one(id)).rating)
  _ = engineer.send(Server.bridges.revise(id, Edit.of(seen, limits), reason))
}

pub fn move(person: TestClient, id: Str, to: Place, reason: Reason? = "Surveyed") {
  seen = person.send(Server.bridges.one(id)).label
  _ = person.send(
    Server.bridges.relabel(id, Edit.of(seen, BridgeLabel { ..seen, place: to }), reason)
  )
}

// ## Permits

// Scenes start on March 1.
pub fn march(day: Int) -> Date { Date.of(2027, 3, day) else panic("March has no such day") }

// `days` are the first and the last, in March.
pub fn application(
  truck: Truck,
  route: [Leg],
  load: Str = "Excavator",
  days: (Int, Int) = (1, 5),
) -> Application {
  Application {
    load,
    truck: TruckEntry(truck),
    route: leg_entries(route),
    first_day: march(days.0),
    last_day: march(days.1),
  }
}

// Sends that application, and returns the permit's number.
pub fn get_permit(
  hauler: TestClient,
  truck: Truck,
  route: [Leg],
  load: Str = "Excavator",
  days: (Int, Int) = (1, 5),
) -> Text {
  hauler.send(Server.applications.apply(application(truck, route, load, days)))
}

// Returns why the application was refused, or "" if it wasn't.
pub fn refusal(hauler: TestClient, entered: Application) -> Text {
  _ = hauler.send(Server.applications.apply(entered)) catch e { return e.message }
  ""
}

pub fn sheet_of(reader: TestClient, number: Str) -> PermitSheet {
  reader.send(Server.permits.one(number))
}

// Such as "Valid: Mill normal, Weir slow".
pub fn terms_of(reader: TestClient, number: Str) -> Text {
  sheet = sheet_of(reader, number)
  crossings = sheet.crossings.map(it => Text("{it.label.name} {it.condition.name}"))
  "{sheet.status.title}: {crossings.join(", ")}"
}

// ## Desks to start from

// Returns a hauler, an engineer, and the id of a bridge that the dump truck crosses normally.
pub fn one_bridge() -> (TestClient, TestClient, Text) {
  (ann, eve) = (joined("ann"), an_engineer())
  (ann, eve, add_bridge(eve, "Mill", place("SR 9", "10"), limits_for(:normal)))
}

// A hauler, an engineer, and the ids of five bridges.
pub data Desk {
  ann: TestClient,
  eve: TestClient,
  gorge: Text,
  mill: Text,
  quarry: Text,
  weir: Text,
  ford: Text,
}

// They're added out of order, so that no list is sorted by chance.
pub fn five_bridges() -> Desk {
  (ann, eve) = (joined("ann"), an_engineer())
  gorge = add_bridge(eve, "Gorge", place("SR 9", "20"), limits_for(:alone))
  mill = add_bridge(eve, "Mill", place("SR 9", "10"), limits_for(:normal))
  quarry = add_bridge(eve, "Quarry", place("SR 9", "20.01"), limits_for(:barred))
  weir = add_bridge(eve, "Weir", place("SR 9", "12.5"), limits_for(:slow))
  ford = add_bridge(eve, "Ford", place("US 30", "15"), limits_for(:barred))
  Desk { ann, eve, gorge, mill, quarry, weir, ford }
}

// ## Mail

pub data Email { subject: Text, body: Text }

// Leaves out the blank ones.
pub fn Email.lines(self) -> List<Text> {
  @body.lines().filter(line => not line.is_blank()).map(line => Text(line))
}

// The oldest email is first.
pub data Inbox { emails: List<Email> }

pub fn inbox(name: Str, since: Checkpoint) -> Inbox {
  sent = since.outgoing_calls("MAIL {name.lower_ascii()}@example.com")
  replies = sent.map(call => last_as_reply([call]))
  Inbox { emails: replies.map(it => Email { subject: it.header("subject"), body: it.body }) }
}

// They're in alphabetical order, since warnings for different permits may come in any.
pub fn Inbox.subjects(self) -> List<Text> { @emails.map(it => it.subject).sorted() }

pub fn Inbox.newest(self) -> Email { @emails.last() else panic("no email has come") }

// Returns the code in the newest mail to them, which starts with that or with a link that ends in
// it.
pub fn mailed_code(name: Str, since: Checkpoint) -> Text {
  expect becomes_true(20s, () => not inbox(name, since).emails.is_empty())
  line = copy inbox(name, since).newest().body.lines()[0]
  Text(line.cut('#').1 else line)
}

// ## The page

pub const unreadable_length = "This must be in whole feet and inches, such as 4 ft 6 in or 54 in."

pub fn sign_in_by_form(tab: BrowserTab, name: Str, password: Str) {
  tab.type("Email", "{name}@example.com")
  tab.type("Password", password)
  tab.click("Sign in")
}

// Opens a new application, and types in the dump truck. Its two rear axles can be given another
// weight, or their spacing another spelling.
pub fn open_application(
  hauler: TestClient,
  rear_weight: Str = "20000",
  rear_spacing: Str = "4 ft. 6 in.",
) -> BrowserTab {
  tab = hauler.open_tab("/permits/new")
  tab.type("Load", "Gravel")
  for axle in ["5", "4", "3"] { tab.click("Remove axle {axle}") }
  tab.type("Weight of axle 1", "12000")
  tab.type("Weight of axle 2", rear_weight)
  tab.type("Spacing of axle 2", "15 ft")
  tab.click("Add an axle")  // It starts as a copy of the second.
  tab.type("Spacing of axle 3", rear_spacing)
  tab
}

pub fn pick(tab: BrowserTab, bridge: Str) {
  tab.type("Add a bridge", bridge)
  tab.press_in("Add a bridge", "enter")
}
