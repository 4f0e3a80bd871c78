import server/scenarios { TestClient, anonymous }
import ../share/length { Length }
import ../share/trip { TruckEntry }
import ../share/truck { Truck }
import ./account { joined, signed_in }
import ./bridges { add_bridge, an_engineer }
import ./main { play }

// Scenes start on March 1.
pub fn march(day: Int) -> Date { Date.of(2027, 3, day) else panic("March has no such day") }

// Five axles, of which the last two weigh `tandem` pounds together.
pub fn semi(tandem: Int) -> Truck {
  Truck {
    weights: [12_000, 15_000, 15_000, tandem / 2, tandem - tandem / 2],
    spacings: [180, 52, 360, 54],
  }
}

pub fn application(tandem: Int, route: [Text], load: Str = "Excavator") -> Application {
  Application {
    load,
    truck: TruckEntry(semi(tandem)),
    route,
    first_day: march(1),
    last_day: march(5),
  }
}

pub fn get_permit(hauler: TestClient, tandem: Int, route: [Text], load: Str = "Excavator") -> Text {
  hauler.send(Server.applications.apply(application(tandem, route, load)))
}

fn refusal(hauler: TestClient, entered: Application) -> Text {
  _ = hauler.send(Server.applications.apply(entered)) catch e { return e.message }
  ""
}

test "a permit is issued up to the alone limit, and refused a pound over it" with scenarios {
  play(() => {
    (ann, mill) = (joined("ann"), add_bridge(an_engineer(), "Mill"))
    expect get_permit(ann, 48_000, [mill]).size == 9
    expect refusal(ann, application(48_001, [mill])).starts_with("This truck can't cross Mill")
  })
}

test "a route has to list real bridges, once each" with scenarios {
  play(() => {
    (ann, mill) = (joined("ann"), add_bridge(an_engineer(), "Mill"))
    expect refusal(ann, application(40_000, [])) == "Add the bridges that you'll cross."
    expect refusal(ann, application(40_000, [mill, mill])) == "List each bridge just once."
    expect refusal(ann, application(40_000, [mill, "made up"])) == "There's no such bridge."
    expect refusal(ann, application(40_000, List.filled(201, mill))).contains("up to 200")
  })
}

test "travel can't be in the past, backward or over a year away" with scenarios {
  play(() => {
    (ann, good) = (joined("ann"), application(40_000, [add_bridge(an_engineer(), "Mill")]))
    yesterday = march(1).plus_days(-1) else never
    too_far = march(1).plus_days(366) else never
    expect refusal(ann, Application { ..good, first_day: yesterday }).contains("already passed")
    expect refusal(ann, Application { ..good, first_day: march(6) }).contains("before the first")
    expect refusal(ann, Application { ..good, last_day: too_far }).contains("within 365 days")
    expect refusal(ann, Application { ..good, last_day: march(1) }) == ""
  })
}

test "a truck needs two axles, with room between them" with scenarios {
  play(() => {
    ann = joined("ann")
    var entered = application(40_000, [add_bridge(an_engineer(), "Mill")])
    entered.truck.others[1].spacing = Length { inches: 0 }
    expect refusal(ann, entered) == "Axle 3 has to be from 1 in to 300 ft behind axle 2."
    entered.truck.others.clear()
    expect refusal(ann, entered) == "A truck has from 2 to 50 axles."
  })
}

test "only a hauler can apply" with scenarios {
  play(() => {
    eve = an_engineer()
    entered = application(40_000, [add_bridge(eve, "Mill")])
    for person in [eve, signed_in("admin")] {
      expect refusal(person, entered) == "Only a hauler can apply for a permit."
    }

    expect anonymous().send(Server.applications.apply(entered)) fails e and e.kind is :signed_out
  })
}
