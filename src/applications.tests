import tasks
import test_tabs { BrowserTab, css }
import extra/data_table { Query }
import server/scenarios { anonymous, becomes_true, move_clock, wait }
import ../share/length { Length }
import ../share/place { place }
import ../share/route { singles, stretch }
import ./helpers {
  Desk, add_bridge, an_engineer, application, dump_truck, five_bridges, get_permit, joined,
  limits_for, march, open_application, pick, refusal, semi, set_limits, sheet_of, signed_in,
  tandem_limits, unreadable_length,
}
import ./main { play }
import ./permit_list
import ./permits

test "a permit is issued up to the alone limit, and refused a pound over it" with scenarios {
  play(() => {
    (ann, mill) = (joined("ann"), add_bridge(an_engineer(), "Mill"))
    expect get_permit(ann, semi(48_000), singles([mill])).size == 9
    expect refusal(ann, application(semi(48_001), singles([mill])))
      .starts_with("This truck can't cross Mill")
  })
}

test "a route has to list real bridges, once each" with scenarios {
  play(() => {
    (ann, mill) = (joined("ann"), add_bridge(an_engineer(), "Mill"))
    expect refusal(ann, application(semi(40_000), [])) == "Add the bridges that you'll cross."
    expect refusal(ann, application(semi(40_000), singles([mill, mill])))
      == "List each bridge just once."
    expect refusal(ann, application(semi(40_000), singles([mill, "made up"])))
      == "There's no such bridge."
    expect refusal(ann, application(semi(40_000), singles(List.filled(201, mill))))
      .contains("up to 200")
  })
}

test "travel can't be in the past, backward or over a year away" with scenarios {
  play(() => {
    (ann, mill) = (joined("ann"), add_bridge(an_engineer(), "Mill"))
    good = application(semi(40_000), singles([mill]))
    yesterday = march(1).plus_days(-1) else never
    too_far = march(1).plus_days(366) else never
    expect refusal(ann, Application { ..good, first_day: yesterday }).contains("already passed")
    expect refusal(ann, Application { ..good, first_day: march(6) }).contains("before the first")
    expect refusal(ann, Application { ..good, last_day: too_far }).contains("within 365 days")
    expect refusal(ann, Application { ..good, last_day: march(1) }) == ""
  })
}

test "a truck needs two axles, with room between them" with scenarios {
  play(() => {
    ann = joined("ann")
    var entered = application(semi(40_000), singles([add_bridge(an_engineer(), "Mill")]))
    entered.truck.others[1].spacing = Length { inches: 0 }
    expect refusal(ann, entered) == "Axle 3 has to be from 1 in to 300 ft behind axle 2."
    entered.truck.others.clear()
    expect refusal(ann, entered) == "A truck has from 2 to 50 axles."
  })
}

test "only a hauler can apply" with scenarios {
  play(() => {
    eve = an_engineer()
    entered = application(semi(40_000), singles([add_bridge(eve, "Mill")]))
    for person in [eve, signed_in("admin")] {
      expect refusal(person, entered) == "Only a hauler can apply for a permit."
    }

    expect anonymous().send(Server.applications.apply(entered)) fails e and e.kind is :signed_out
  })
}

test "a fleet can have 1,000 permits, and gets a place back when one that's a day old has ended"
    with scenarios {
  set_time_limit(5m)
  play(() => {
    (ann, route) = (joined("ann"), singles([add_bridge(an_engineer(), "Mill")]))
    another = application(semi(40_000), route, days: (5, 5))
    too_many = "You can have up to 1,000 permits that are open or less than a day old."
    ann.send(Server.permits.surrender(get_permit(ann, semi(40_000), route)))
    _ = get_permit(ann, semi(40_000), route, days: (1, 2))
    for _ in 0..997 { _ = get_permit(ann, semi(40_000), route) }

    // Three dispatchers try for the last place, then the surrendered one's, then the expired one's.
    for _ in 0..3 {
      expect tasks.map_index(3, _ => refusal(ann, another)).sorted() == ["", too_many, too_many]
      move_clock(24h)
    }

    expect refusal(ann, another) == too_many and refusal(joined("bo"), another) == ""
  })
}

// ## Through the page

test "a hauler sees their terms as they type, and gets those terms" with scenarios, test_tabs {
  play(() => {
    eve = an_engineer()
    _ = add_bridge(eve, "Mill")
    set_limits(eve, add_bridge(eve, "Weir"), tandem_limits(30, 35, 41))
    tab = open_application(joined("ann"), "21,000", "4'6")
    expect tab.is_visible("54,000 lb on 3 axles, over 19 ft 6 in")
    pick(tab, "mill")
    expect tab.is_visible("This route is allowed, with conditions.")
    pick(tab, "mill")  // It's no longer offered, and Enter mustn't send the form.
    pick(tab, "sr b-weir")
    expect tab.texts(css(".crossing .sign")) == ["Cross slowly", "Do not cross"]
    expect tab.has_text(css("aside"), "This route isn't allowed.")
    tab.click("Get the permit")
    expect tab.has_text(css("form"), "This truck can't cross Weir, even alone.")

    tab.type("Spacing of axle 3", "61 in")
    expect tab.is_visible("Every bridge can be crossed normally.")
    tab.click("Remove Mill")
    tab.click("Get the permit")
    expect tab.texts(css("h1")) == ["Gravel Valid"] and tab.texts(css(".crossing h3")) == ["Weir"]
    expect tab.texts(css(".trip dd")) == ["54,000 lb", "20 ft 1 in", "Mar 1, 2027", "Mar 7, 2027"]
  })
}

test "an unsent application survives a reload, and follows the limits" with scenarios, test_tabs {
  play(() => {
    eve = an_engineer()
    mill = add_bridge(eve, "Mill")
    tab = open_application(joined("ann"), "21,000", "4'6")
    pick(tab, "mill")
    wait(5s)
    tab.reload()
    expect tab.value("Load") == "Gravel" and tab.texts(css(".crossing .sign")) == ["Cross slowly"]
    set_limits(eve, mill, tandem_limits(30, 35, 42))
    expect becomes_true(5s, () => tab.texts(css(".crossing .sign")) == ["Cross alone"])
  })
}

test "a route keeps its names and its crossings while the server is slow to answer"
    with scenarios, test_tabs {
  play(() => {
    Desk { ann, mill, .. } = five_bridges()
    tab = ann.open_tab("/permits/new?like={get_permit(ann, dump_truck, singles([mill]))}")
    tab.set_network(:late_reply(5s), only: "bridges/picked")
    pick(tab, "weir")
    expect tab.texts(css(".route .stop")).map(line => Text(line.cut(' ').0)) == ["Mill", "Weir"]
    wait(6s)

    tab.set_network(:late_reply(5s), only: "applications/survey")
    pick(tab, "gorge")
    expect tab.is_visible("Checking the route…")
      and tab.texts(css(".crossing h3")) == ["Mill", "Weir"]
    wait(6s)
    expect tab.texts(css(".crossing h3")) == ["Mill", "Weir", "Gorge"]
  })
}

test "a hauler can start from a permit, but only from their own" with scenarios, test_tabs {
  play(() => {
    ann = joined("ann")
    number = get_permit(ann, semi(42_001), singles([add_bridge(an_engineer(), "Mill")]))
    tab = ann.open_tab("/permits/{number}")
    tab.click("Use again")
    tab.type("Phone for urgent changes (optional)", "541-555-0142")
    tab.click("Get the permit")
    expect signed_in("eve").open_tab(tab.address()).is_visible("541-555-0142")
    second = Text(tab.address().strip_prefix("/permits/") else never)
    expect second != number
    expect sheet_of(ann, second).trip.truck == semi(42_001)
    expect joined("bo").send(Server.permits.trip_of(number)) fails e and e.kind is :not_found
  })
}

test "a permit lists its bridges in the order that the hauler put them" with scenarios, test_tabs {
  play(() => {
    (ann, eve) = (joined("ann"), an_engineer())
    route = singles([add_bridge(eve, "Gorge"), add_bridge(eve, "Mill")])
    number = get_permit(ann, semi(40_000), route)
    tab = ann.open_tab("/permits/new?like={number}")
    tab.press_in(css(".route li:first-child button:not(.ghost)"), "space")
    tab.press("down")
    tab.press("space")
    tab.click("Get the permit")
    expect tab.texts(css("h1")) == ["Excavator Valid"]
    expect tab.texts(css(".crossing h3")) == ["Mill", "Gorge"]
  })
}

test "a spacing with no unit is refused in one sentence" with scenarios, test_tabs {
  play(() => {
    tab = open_application(five_bridges().ann)
    pick(tab, "mill")
    tab.type("Spacing of axle 3", "54")
    tab.click("Get the permit")
    expect tab.texts(css(".field-error")) == [unreadable_length]
  })
}

fn enter_stretch(tab: BrowserTab, leg: Int, road: Str, from: Str, to: Str) {
  tab.type("Road of leg {leg}", road)
  tab.type("From milepost of leg {leg}", from)
  tab.type("To milepost of leg {leg}", to)
}

test "a hauler is offered roads, and sees a stretch's bridges as they type"
    with scenarios, test_tabs {
  set_time_limit(2m)
  play(() => {
    Desk { ann, eve, .. } = five_bridges()
    _ = add_bridge(eve, "Dock", place("Old SR 9", "1"), limits_for(:normal))
    _ = add_bridge(eve, "Elm", place("SR 90", "1"), limits_for(:normal))
    _ = add_bridge(eve, "Fir", place("sr9", "50"), limits_for(:normal))
    tab = open_application(ann)
    tab.click("Add a stretch of road")
    tab.type("Road of leg 1", "s.r. 9")
    expect tab.texts(css("[role=option]")) == ["SR 9", "SR 90", "Old SR 9"]
    tab.click(css("[role=option]:first-child"))
    expect tab.value("Road of leg 1") == "SR 9"

    enter_stretch(tab, 1, "sr-9", "20.01", "10")
    expect tab.texts(css(".crossing h3")) == ["Quarry", "Gorge", "Weir", "Mill"]
    expect tab.has_text(css("aside"), "This route isn't allowed.")
    tab.type("From milepost of leg 1", "20")
    expect tab.is_visible("This route is allowed, with conditions.")
    _ = add_bridge(eve, "Culvert", place("SR 9", "15"), limits_for(:slow))
    expect becomes_true(
      5s,
      () => tab.texts(css(".crossing h3")) == ["Gorge", "Culvert", "Weir", "Mill"],
    )
    tab.click("Get the permit")
    expect tab.texts(css("h1")) == ["Gravel Valid"]
    expect tab.texts(css(".crossing h3")) == ["Gorge", "Culvert", "Weir", "Mill"]
  })
}

test "a stretch that's unfinished or wrong is neither passed nor left out"
    with scenarios, test_tabs {
  set_time_limit(2m)
  play(() => {
    tab = open_application(five_bridges().ann)
    pick(tab, "mill")
    tab.click("Add a stretch of road")
    bad_milepost = "This must be from 0 to 999.99, with up to two decimals."
    for (road, from, to, message) in [
      ("", "0", "5", "This is required."),
      ("SR 9", "0", "", "This is required."),
      ("SR 9", "12.505", "20", bad_milepost),
      ("SR 9", "-1", "20", bad_milepost),
      ("SR 9", "10", "1000", bad_milepost),
      ("SR 9", "10", "10.00", "A stretch has to go from one milepost to a different one."),
      ("SR 99", "10", "20", "No bridge is on SR 99. Check the road's name."),
    ] {
      enter_stretch(tab, 2, road, from, to)
      expect tab.has_text(
        css("aside .alert"),
        if road == "SR 99" { message } else { "Leg 2 isn't checked yet." },
      )
      tab.click("Get the permit")
      expect tab.texts(css(".field-error, .form-error")) == [message]
    }

    enter_stretch(tab, 2, "SR 9", "0", "5")
    expect tab.is_visible("Every bridge can be crossed normally.")
    tab.click("Remove Mill")
    expect tab.has_text(css("aside"), "This route has no bridges.")
  })
}

test "stretches survive a reload, can be reordered, and are used again" with scenarios, test_tabs {
  set_time_limit(2m)
  play(() => {
    Desk { ann, mill, .. } = five_bridges()
    tab = open_application(ann)
    for _ in 0..4 { tab.click("Add a stretch of road") }
    enter_stretch(tab, 2, "SR 9", "11", "20")
    enter_stretch(tab, 3, "US 30", "14.", "")
    for leg in [4, 1] { tab.click("Remove leg {leg}") }
    pick(tab, "mill")
    wait(5s)
    tab.reload()
    expect tab.value("Road of leg 2") == "US 30" and tab.value("From milepost of leg 2") == "14."
    expect tab.texts(css(".crossing h3")) == ["Weir", "Gorge", "Mill"]

    tab.type("To milepost of leg 2", "0")
    tab.press_in(css(".route li:first-child > button:not(.ghost)"), "space")
    for key in ["down", "down", "space"] { tab.press(key) }
    for step in ["Get the permit", "Use again"] { tab.click(step) }
    expect tab.value("Road of leg 3") == "SR 9"
      and tab.texts(css(".crossing h3")) == ["Mill", "Weir", "Gorge"]
    tab.click("Get the permit")
    expect sheet_of(ann, tab.address().strip_prefix("/permits/") else never).trip.route
      == [stretch("US 30", "14", "0"), :bridge(mill), stretch("SR 9", "11", "20")]
  })
}

test "a permit is issued once, whatever the network does" with scenarios, test_tabs {
  set_time_limit(2m)
  play(() => {
    ann = joined("ann")
    number = get_permit(ann, semi(40_000), singles([add_bridge(an_engineer(), "Mill")]))
    tab = ann.open_tab("/permits/new?like={number}")
    tab.set_network(each(:lost_request(1), :lost_reply(1), :repeat(5s)))
    tab.click("Get the permit")
    wait(45s)
    expect tab.texts(css("h1")) == ["Excavator Valid"]
    expect ann.send(Server.permit_list.find(Query {})).valid == 2
  })
}

test "a permit is issued once, even if the server crashes or its disk fails" with scenarios {
  set_time_limit(2m)
  play(() => {
    (ann, mill) = (joined("ann"), add_bridge(an_engineer(), "Mill"))
    applying = Server.applications.apply(application(semi(40_000), singles([mill])))
    same_call = ann.with_header("idempotency-key", "first-application")
    _ = simulate(() => same_call.post_call(applying))
    number = same_call.send(applying)
    expect ann.send(Server.permit_list.find(Query {})).page.rows.map(row => row.number) == [number]
  })
}
