import test_server
import test_tabs { css }
import server/scenarios { becomes_true, wait }
import ../share/route { singles }
import ../share/truck { Truck }
import ./helpers {
  add_bridge, an_engineer, dump_truck, get_permit, joined, one_bridge, semi, set_limits, signed_in,
  tandem_limits,
}
import ./main { play }
import ./permit_preview
import ./permits

with scenarios, test_tabs

// Ann has four permits and Bo has three, and then Mill is lowered.
fn fill_the_desk() {
  (ann, bo, eve) = (joined("ann"), joined("bo"), an_engineer())
  route = [add_bridge(eve, "Gorge"), add_bridge(eve, "Mill")]
  _ = get_permit(ann, semi(30_000), singles(route), "Bricks")
  _ = get_permit(ann, semi(38_000), singles(route), "Crane")
  _ = get_permit(ann, semi(46_000), singles(route), "Dozer")
  ann.send(Server.permits.surrender(get_permit(ann, semi(47_000), singles(route), "Anvils")))
  for tandem in [20_000, 21_000, 45_000] {
    _ = get_permit(bo, semi(tandem), singles(route), "Logs")
  }

  set_limits(eve, route[1], tandem_limits(30, 35, 40))
}

test "a hauler's list has only their own permits, with the most urgent first" {
  play(() => {
    fill_the_desk()
    tab = signed_in("ann").open_tab("/")
    expect tab.texts(css(".stats dd")) == ["1", "1", "1", "2"]
    expect tab.texts(css(".row-link")) == ["Dozer", "Crane", "Bricks", "Anvils"]
    expect tab.texts(css(".permit-status"))
      == ["Suspended", "Stricter terms", "Valid", "Surrendered"]
    expect tab.texts(css(".sign")) == ["Do not cross", "Cross alone", "Cross normally"]
    expect tab.texts(css("tbody td"))[1..5]
      == ["Suspended Unread", "Do not cross", "88,000 lb", "3/1/27 – 3/5/27"]
    expect joined("cy").open_tab("/").is_visible("No permits yet")
  })
}

test "an engineer sees everyone's permits, and can search, filter, sort and page them" {
  play(() => {
    fill_the_desk()
    tab = signed_in("eve").open_tab("/?filter=status:suspended&sort=weight")
    expect tab.texts(css(".stats dd")) == ["2", "1", "3", "3"]
    expect tab.texts(css(".row-link")) == ["Logs", "Dozer"]
      and not tab.is_visible("Apply for a permit")
    tab.visit("/?search=ANN&sort=-load&page_size=3&page=2")
    expect tab.texts(css(".row-link")) == ["Anvils"] and tab.texts(css("tbody td"))[3] == "ann"
  })
}

test "a permit that has expired is no longer counted" {
  play(() => {
    fill_the_desk()
    wait(5 * 24h)
    tab = signed_in("bo").open_tab("/")
    expect tab.texts(css(".stats dd")) == ["0", "0", "0", "0"]
    expect tab.texts(css(".permit-status")) == ["Expired", "Expired", "Expired"]
  })
}

fn mill_address() -> Text {
  "/bridges/{signed_in("eve").send(Server.bridges.list())[1].id}"
}

test "a bridge lists the open permits that cross it, and a hauler gets only their own" {
  play(() => {
    fill_the_desk()
    weir = add_bridge(signed_in("eve"), "Weir")
    _ = get_permit(signed_in("ann"), semi(30_000), singles([weir]), "Elsewhere")
    tab = signed_in("ann").open_tab(mill_address())
    expect tab.texts(css(".over-bridge .row-link")) == ["Dozer", "Crane", "Bricks"]
    expect tab.texts(css(".over-bridge .sign")) == ["Do not cross", "Cross alone", "Cross normally"]
    expect signed_in("eve").open_tab(mill_address()).count(css(".over-bridge .row-link")) == 6
  })
}

test "an engineer sees what new limits would do before saving them" {
  play(() => {
    fill_the_desk()
    tab = signed_in("eve").open_tab("{mill_address()}/limits")
    expect tab.texts(css(".tally dd")) == ["0", "0", "0", "6"]

    // Every truck's second and third axles weigh 30,000 lb together.
    tab.type("Normal limit 2", "29999")
    tab.type("Alone limit 2", "37000")
    expect tab.texts(css(".tally dd")) == ["1", "3", "0", "2"]
    expect tab.texts(css(".effects h3"))[0].starts_with("Crane ann")
    expect tab.texts(css(".effects .sign"))[..2] == ["Cross alone", "Do not cross"]
    expect tab.texts(css(".effects strong"))[0] == "Axles 4–5: 1,000 lb over"

    tab.type("Alone limit 2", "45000")
    expect tab.texts(css(".tally dd")) == ["0", "3", "1", "2"]
    tab.type("Alone limit 2", "1")
    expect tab.has_text(css("aside"), "Within 5 ft, the alone limit can't be below the slow one.")
  })
}

test "a permit that one bridge suspends keeps its own condition at another" {
  play(() => {
    fill_the_desk()
    tab = signed_in("ann").open_tab("/bridges")
    tab.click("Gorge")
    expect tab.texts(css(".over-bridge tbody td"))[..3]
      == ["Dozer", "Cross alone", "Suspended Unread"]
    tab.click("Dozer")
    expect tab.has_text(css(".alert.danger"), "the truck can no longer cross Mill.")
    tab.visit("/")
    tab.click("Crane")
    expect tab.has_text(css(".alert.warning"), "its terms are now stricter at Mill.")
  })
}

test "a permit that's surrendered is no longer counted" {
  play(() => {
    fill_the_desk()
    tab = signed_in("ann").open_tab("/")
    for step in ["Dozer", "Surrender", "Surrender it", "Permits"] { tab.click(step) }
    expect tab.texts(css(".stats dd")) == ["0", "1", "1", "1"]
  })
}

test "filtering by Stricter terms finds a permit that's counted there but isn't valid yet" {
  play(() => {
    eve = an_engineer()
    mill = add_bridge(eve, "Mill")
    _ = get_permit(joined("ann"), semi(40_000), singles([mill]), days: (2, 5))
    set_limits(eve, mill, tandem_limits(30, 44, 48))
    tab = eve.open_tab("/?filter=status:{each("tightened", "upcoming_tightened")}")
    expect tab.texts(css(".stats dd")) == ["0", "1", "0", "1"]
    expect tab.texts(css(".permit-status")) == ["Stricter terms, not yet valid"]
  })
}

test "the preview draws only the 50 worst affected permits, and counts them all" {
  set_time_limit(2m)
  play(() => {
    (ann, eve) = (joined("ann"), an_engineer())
    mill = add_bridge(eve, "Mill")
    set_limits(eve, mill, tandem_limits(40, 41, 48))
    stricter = each(45, 46, 60)
    for (load, tandem, count) in [
      ("Milder", 42_000, 3),
      ("Stricter", 38_000, stricter),
      ("Suspended", 47_000, 2),
      ("Unchanged", 30_000, 4),
    ] {
      for _ in 0..count { _ = get_permit(ann, semi(tandem), singles([mill]), load) }
    }

    tab = eve.open_tab("/bridges/{mill}/limits")
    tab.type("Normal limit 2", "35000")
    tab.type("Slow limit 2", "43000")
    tab.type("Alone limit 2", "46000")
    expect tab.texts(css(".tally dd")) == ["2", "{stricter}", "3", "4"]
    expect tab.texts(css(".effects h3")).map(line => Text(line.cut(' ').0))
      == List.filled(2, Text("Suspended"))
        + List.filled(min(stricter, 48), Text("Stricter"))
        + List.filled(max(48 - stricter, 0), Text("Milder"))
    expect tab.texts(css(".unlisted")) == match stricter {
      45 => List<Text>()
      46 => ["And 1 more permit."]
      else => ["And 15 more permits."]
    }
  })
}

test "the preview lists the suspended permit first, and then the strictest crossing" {
  play(() => {
    (ann, eve, mill) = one_bridge()
    for front in [9_000, 10_000, 11_000, 12_000] {
      truck = Truck { ..dump_truck, weights: [front, 20_000, 20_000] }
      _ = get_permit(ann, truck, singles([mill]), "{front}")
    }

    tab = eve.open_tab("/bridges/{mill}/limits")
    for (name, weight) in [("Normal", "49000"), ("Slow", "50000"), ("Alone", "51000")] {
      tab.type("{name} limit 1", weight)
    }

    expect tab.texts(css(".tally dd")) == ["1", "2", "0", "1"]
    expect tab.texts(css(".effects h3")).map(line => Text(line.cut(' ').0))
      == ["12000", "11000", "10000"]
    expect tab.texts(css(".effects .sign:last-child"))
      == ["Do not cross", "Cross alone", "Cross slowly"]
  })
}

test "the preview follows new permits, and never shows totals for other limits than those typed" {
  play(() => {
    fill_the_desk()
    (ann, mill) = (signed_in("ann"), signed_in("eve").send(Server.bridges.list())[1].id)
    tab = signed_in("eve").open_tab("/bridges/{mill}/limits")
    _ = get_permit(ann, semi(30_000), singles([mill]))
    expect becomes_true(5s, () => tab.texts(css(".tally dd")) == ["0", "0", "0", "7"])

    tab.set_network(:lost_request(test_server.every_time), only: "permit_preview")
    tab.click("Cut all to zero")
    expect tab.count(css(".tally")) == 0
    expect becomes_true(45s, () => tab.has_text(css("aside"), "can't be found just now"))
    tab.type("Alone limit 1", "1")
    expect tab.has_text(css("aside"), "can't be found just now")
    tab.set_network(:ok)
    expect becomes_true(10s, () => tab.texts(css(".tally dd")) == ["5", "0", "0", "2"])

    closed = tandem_limits(0, 0, 0).to_rating()
    expect ann.send(Server.permit_preview.of_limits(mill, closed)) fails e and e.kind is :forbidden
  })
}

test "a bridge's permits stay while its details are edited, and catch up afterward" {
  play(() => {
    fill_the_desk()
    (ann, mill) = (signed_in("ann"), signed_in("eve").send(Server.bridges.list())[1].id)
    tab = signed_in("eve").open_tab("/bridges/{mill}")
    tab.click("Edit details")
    expect tab.count(css(".over-bridge .row-link")) == 6
    _ = get_permit(ann, semi(30_000), singles([mill]))
    tab.click("Cancel")
    expect tab.count(css(".over-bridge .row-link")) == 7
    _ = get_permit(ann, semi(30_000), singles([mill]))
    expect becomes_true(5s, () => tab.count(css(".over-bridge .row-link")) == 8)
  })
}
