// These tests break each rule in `State.rules` on purpose. The mutations never do, so nothing else
// would notice if a rule were weakened or removed.
import ../share/place { place }
import ../share/route { singles, stretch }
import ./helpers { application, march, semi, tandem_limits }

fn sample_state() -> State {
  var sample = State { last_serial: 1 }
  sample.bridges.insert("mill", mill_creek())
  sample.permits.insert("held", Private("ann", permit()))
  sample.permits.insert("surrendered", Private("ann", Permit { ..permit(), is_surrendered: true }))
  sample
}

// Returns whether the rules let `user_id` make this edit.
fn is_allowed(user_id: Str, role: Int = 0, make_edit: fn(edit State)) -> Bool {
  before = sample_state()
  var after = copy before, tx = saved_state.fake_tx(user_id, Moment.epoch(), role)
  make_edit(edit after)
  saved_state.run_rules(before, after, edit tx)
  tx.broken_rule is none  // It's an Error, whose text() is the rule's message, or else its name.
}

test "only an admin can set someone else's name" {
  expect is_allowed("ann", current => current.names.put("ann", "Ann"))
  expect not is_allowed("bo", current => current.names.put("ann", "Ann"))
  expect is_allowed("bo", Role.admin.rank(), current => current.names.put("ann", "Ann"))
}

// The change takes the next serial, which is 2.
fn may_save_bridge(user_id: Str, role: Role, id: Str, saved: Bridge) -> Bool {
  is_allowed(user_id, role.rank(), current => {
    current.last_serial += 1
    current.bridges.put(id, saved)
  })
}

test "only an engineer can add or change a bridge" {
  role = each(Role.hauler, Role.engineer, Role.admin)
  gorge = Bridge { number: "B-Gorge", name: "Gorge", revisions: [revision(2, 40)] }
  expect may_save_bridge("eve", role, "new", gorge) == (role == :engineer)
}

test "each change of limits stays on record, under its engineer" {
  rank = Role.engineer.rank()
  added = Bridge { ..mill_creek(), revisions: [revision(1, 40), revision(2, 30)] }
  expect may_save_bridge("eve", :engineer, "mill", added)
  expect not may_save_bridge("raj", :engineer, "mill", added)

  rewritten = Bridge { ..mill_creek(), revisions: [revision(1, 30)] }
  expect not may_save_bridge("eve", :engineer, "mill", rewritten)
  expect not is_allowed("eve", rank, current => current.bridges.remove("mill"))
}

test "only an engineer moves a bridge, and never without a record" {
  (role, there) = (each(Role.hauler, Role.engineer, Role.admin), place("SR 9", "25"))
  moved = Bridge {
    ..mill_creek(),
    revisions: [revision(1, 40), Revision { ..revision(2, 40), place: there }],
  }

  expect may_save_bridge("eve", role, "mill", moved) == (role == :engineer)

  unrecorded = Bridge { ..mill_creek(), revisions: [Revision { ..revision(1, 40), place: there }] }
  expect not may_save_bridge("eve", role, "mill", unrecorded)
}

test "a change of limits gets a new serial" {
  serial = each(1, 2, 3)
  revised = Bridge { ..mill_creek(), revisions: [revision(1, 40), revision(serial, 30)] }
  expect may_save_bridge("eve", :engineer, "mill", revised) == (serial == 2)
  expect not is_allowed("eve", Role.engineer.rank(), current => { current.last_serial = 0 })
}

fn mill_creek() -> Bridge {
  Bridge { number: "B-Mill", name: "Mill", revisions: [revision(1, 40)] }
}

// Eve's revision, which allows a tandem this many thousand pounds, however it crosses.
fn revision(serial: Int, tandem: Int) -> Revision {
  rating = tandem_limits(tandem, tandem, tandem).to_rating()
  Revision {
    serial,
    rating,
    place: place("SR 9", "10"),
    reason: "Inspected",
    engineer_id: "eve",
    at: Moment.epoch(),
  }
}

// A permit over Mill Creek, which allows a tandem 40,000 lb.
fn permit(tandem: Int = 40_000, route: [Text] = ["mill"]) -> Permit {
  trip = application(semi(tandem), singles(route)).to_trip(march(1))
  Permit { trip, issued_at: Moment.epoch(), issued_serial: 1, read_serial: 1 }
}

fn may_save(user_id: Str, role: Role, number: Str, owner: Str, saved: Permit) -> Bool {
  is_allowed(user_id, role.rank(), current => current.permits.put(number, Private(owner, saved)))
}

test "only a hauler gets a permit, and only its holder changes it" {
  expect may_save("ann", :hauler, "new", "ann", permit())
  expect not may_save("bo", :hauler, "new", "ann", permit())
  expect not may_save("eve", each(Role.engineer, Role.admin), "new", "eve", permit())

  surrendered = Permit { ..permit(), is_surrendered: true }
  expect may_save("ann", :hauler, "held", "ann", surrendered)
  expect not may_save("ann", :hauler, "held", "bo", surrendered)
  expect not may_save(
    "bo",
    each(Role.hauler, Role.engineer),
    "held",
    each("ann", "bo"),
    surrendered,
  )
}

test "no permit is issued over a bridge that the truck can't cross" {
  expect not may_save("ann", :hauler, "new", "ann", permit(40_001))
  expect not may_save("ann", :hauler, "new", "ann", permit(route: ["mill", "missing"]))

  tandem = each(40_000, 40_001)
  var by_stretch = permit(tandem)
  by_stretch.trip.route = [stretch("SR 9", "0", "10")]
  expect may_save("ann", :hauler, "new", "ann", by_stretch) == (tandem == 40_000)
}

test "a permit stays as it was issued, and a surrender is final" {
  expect not may_save("ann", :hauler, "held", "ann", permit(39_000))
  expect not may_save("ann", :hauler, "held", "ann", Permit { ..permit(), issued_serial: 2 })
  expect not may_save("ann", :hauler, "surrendered", "ann", permit())
  expect not is_allowed("ann", current => current.permits.remove("held"))
}

test "a permit starts at the last serial, and is never read past it" {
  expect not may_save("ann", :hauler, "new", "ann", Permit {
    ..permit(),
    issued_serial: each(0, 2),
  })

  expect not may_save("ann", :hauler, each("new", "held"), "ann", Permit {
    ..permit(),
    read_serial: 2,
  })
}
