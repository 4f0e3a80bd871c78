// Routes that have stretches.
import tasks
import test_tabs { BrowserTab, css }
import server/scenarios { Checkpoint, TestClient, checkpoint, set_peer, wait }
import ../share/place { place }
import ../share/route { singles, stretch }
import ./bridges
import ./helpers {
  Desk, add_bridge, an_engineer, application, dump_truck, five_bridges, get_permit, inbox, joined,
  limits_for, move, refusal, set_limits, sheet_of, signed_in, terms_of,
}
import ./main { play }
import ./permit_list

with scenarios

test "a stretch has its road's bridges between its ends, in the order of travel" {
  play(() => {
    ann = five_bridges().ann
    expect terms_of(ann, get_permit(ann, dump_truck, [stretch("sr-9", "10", "20")]))
      == "Valid: Mill normal, Weir slow, Gorge alone"
    expect terms_of(ann, get_permit(ann, dump_truck, [stretch("sr-9", "20", "10")]))
      == "Valid: Gorge alone, Weir slow, Mill normal"
    expect terms_of(ann, get_permit(ann, dump_truck, [stretch("sr-9", "10.01", "19.99")]))
      == "Valid: Weir slow"
    expect refusal(ann, application(dump_truck, [stretch("sr-9", "10", "20.01")]))
      .starts_with("This truck can't cross Quarry")
  })
}

test "a route needs real roads and a bridge, though a stretch may be empty" {
  play(() => {
    Desk { ann, eve, mill, ford, .. } = five_bridges()
    empty = stretch("SR 9", "0", "5")
    expect refusal(ann, application(dump_truck, [stretch("SR 99", "0", "50")] + singles([mill])))
      == "No bridge is on SR 99. Check the road's name."
    expect refusal(ann, application(dump_truck, [empty]))
      == "This route has no bridges. A permit needs at least one."
    expect terms_of(ann, get_permit(ann, dump_truck, [empty] + singles([mill])))
      == "Valid: Mill normal"

    move(eve, ford, place("US 31", "15"))
    expect refusal(ann, application(dump_truck, [stretch("US 30", "0", "5")] + singles([mill])))
      .starts_with("No bridge is on US 30")
  })
}

test "a bridge that several legs meet has one crossing, one change and one email" {
  play(() => {
    Desk { ann, eve, weir, .. } = five_bridges()
    since = checkpoint()
    number = get_permit(ann, dump_truck, [stretch("SR 9", "11", "20"), stretch("SR 9", "20", "11")])
    expect terms_of(ann, number) == "Valid: Weir slow, Gorge alone"
    set_limits(eve, weir, limits_for(:alone))
    wait(1m)
    expect sheet_of(ann, number).changes.map(it => it.is_unread) == [true]
    expect inbox("ann", since).subjects() == ["Permit {number} has stricter terms"]
  })
}

test "a single bridge may be on a stretch too, and a route may have 200 legs" {
  play(() => {
    Desk { ann, gorge, mill, .. } = five_bridges()
    whole = stretch("SR 9", "10", "20")
    expect terms_of(ann, get_permit(ann, dump_truck, singles([gorge]) + [whole] + singles([mill])))
      == "Valid: Gorge alone, Mill normal, Weir slow"
    expect refusal(ann, application(dump_truck, List.filled(200, whole))) == ""
    expect refusal(ann, application(dump_truck, List.filled(201, whole)))
      == "A route can have up to 200 legs."
  })
}

test "bridges with no milepost come first, and ties go by number, in both directions" {
  play(() => {
    Desk { ann, eve, .. } = five_bridges()
    for (name, milepost) in [("Zinc", ""), ("arch", "12.5"), ("iron", ""), ("York", "12.50")] {
      _ = add_bridge(eve, name, place("S.R. 9", milepost), limits_for(:normal))
    }

    expect terms_of(ann, get_permit(ann, dump_truck, [stretch("SR 9", "10", "13")]))
      == "Valid: iron normal, Zinc normal, Mill normal, arch normal, Weir slow, York normal"
    expect terms_of(ann, get_permit(ann, dump_truck, [stretch("SR 9", "13", "10")]))
      == "Valid: iron normal, Zinc normal, arch normal, Weir slow, York normal, Mill normal"
  })
}

test "two roads that share their numbers in the index don't share their bridges" {
  play(() => {
    Desk { ann, eve, .. } = five_bridges()
    expect spot_number("plumless", 0) == spot_number("buckeroo", 0)
    _ = add_bridge(eve, "Dock", place("Plumless", "1"), limits_for(:slow))
    _ = add_bridge(eve, "Elm", place("Buckeroo", "1"), limits_for(:barred))
    expect terms_of(ann, get_permit(ann, dump_truck, [stretch("Plumless", "0", "2")]))
      == "Valid: Dock slow"
  })
}

test "a bridge's open permits include those that reach it by a stretch" with test_tabs {
  play(() => {
    Desk { ann, eve, weir, .. } = five_bridges()
    reaching = [
      get_permit(ann, dump_truck, [stretch("SR 9", "20", "12.5")]),
      get_permit(ann, dump_truck, singles([weir])),
    ]
    _ = get_permit(ann, dump_truck, [stretch("SR 9", "0", "12.49")])
    listed = eve.send(Server.permit_list.over_bridge(weir))
    expect listed.map(it => it.permit.number) == reaching.sorted()

    tab = eve.open_tab("/bridges/{weir}/limits")
    tab.click("Cut all to zero")
    expect tab.texts(css(".tally dd")) == ["2", "0", "0", "0"]
  })
}

// ## After a permit is issued

fn unread_count(holder: TestClient, number: Str) -> Int {
  sheet_of(holder, number).changes.count(it => it.is_unread)
}

fn mail_after_a_minute(since: Checkpoint) -> List<Text> {
  wait(1m)
  inbox("ann", since).subjects()
}

test "a new bridge joins a stretch at once, and leaves when it's moved away" with test_tabs {
  play(() => {
    Desk { ann, eve, gorge, mill, weir, .. } = five_bridges()
    number = get_permit(ann, dump_truck, [stretch("SR 9", "10", "20")])
    (singly, since) = (get_permit(ann, dump_truck, singles([mill, weir, gorge])), checkpoint())
    _ = add_bridge(eve, "Brook", place("SR 9", "11"), limits_for(:normal))
    expect terms_of(ann, number) == "Valid: Mill normal, Brook normal, Weir slow, Gorge alone"
    expect sheet_of(ann, number).changes.is_empty() and mail_after_a_minute(since).is_empty()

    culvert = add_bridge(eve, "Culvert", place("SR 9", "15"), limits_for(:barred))
    expect terms_of(ann, number)
      == "Suspended: Mill normal, Brook normal, Weir slow, Culvert barred, Gorge alone"
    expect unread_count(ann, number) == 1
      and mail_after_a_minute(since) == ["Permit {number} is suspended"]
    expect inbox("ann", since).newest().lines()[1..4] == [
      "Culvert (SR 9, milepost 15) has joined the route: The bridge was added.",
      "This truck is too heavy for this bridge, even alone.",
      "Axles 1–3: 52,000 lb in 19 ft 6 in. Crossing alone allows 51,999 lb within 40 ft.",
    ]

    tab = ann.open_tab("/permits/{number}")
    expect tab.texts(css(".crossing.is-barred .overloads strong")) == ["Axles 1–3: 1 lb over"]
    expect eve.send(Server.permit_list.over_bridge(culvert)).map(it => it.permit.number) == [number]

    away = place("SR 9", "25")
    for person in [ann, signed_in("admin")] {
      expect move(person, culvert, away) fails e and e.kind is :forbidden
    }

    expect move(eve, culvert, away, none) fails e and e.message.starts_with("Give a reason")
    move(eve, culvert, away, "Milepost mistyped")
    expect ann.send(Server.bridges.history(culvert)).map(it => it.reason)
      == ["Milepost mistyped", "The bridge was added."]
    expect terms_of(ann, number) == "Valid: Mill normal, Brook normal, Weir slow, Gorge alone"
    expect unread_count(ann, number) == 2 and mail_after_a_minute(since).size == 1

    move(eve, weir, place("SR 9", "30"))
    expect terms_of(ann, number) == "Valid: Mill normal, Brook normal, Gorge alone"
    expect terms_of(ann, singly) == "Valid: Mill normal, Weir slow, Gorge alone"
      and sheet_of(ann, singly).changes.is_empty()
    tab.reload()
    expect tab.texts(css(".unread strong")) == [
      "Weir left the route: Cross slowly → Cross normally",
      "Culvert left the route: Do not cross → Cross normally",
      "Culvert joined the route: Cross normally → Do not cross",
    ]
  })
}

test "a bridge with no milepost is on every stretch, until it's given one" with test_tabs {
  play(() => {
    Desk { ann, eve, .. } = five_bridges()
    (number, since) = (get_permit(ann, dump_truck, [stretch("SR 9", "10", "20")]), checkpoint())
    old_iron = add_bridge(eve, "Old Iron", place("SR9"), limits_for(:slow))
    expect terms_of(ann, number)
      == "Stricter terms: Old Iron slow, Mill normal, Weir slow, Gorge alone"
    expect ann.open_tab("/permits/{number}").texts(css(".crossing header div small"))[..2]
      == ["B-Old Iron · SR9, milepost unknown", "B-Mill · SR 9, milepost 10"]
    expect mail_after_a_minute(since) == ["Permit {number} has stricter terms"]

    move(eve, old_iron, place("SR9", "30"))
    set_limits(eve, old_iron, limits_for(:barred))
    expect terms_of(ann, number) == "Valid: Mill normal, Weir slow, Gorge alone"
    expect unread_count(ann, number) == 2 and mail_after_a_minute(since).size == 1

    move(eve, old_iron, place("SR9", "19.99"))
    expect terms_of(ann, number)
      == "Suspended: Mill normal, Weir slow, Old Iron barred, Gorge alone"
    expect mail_after_a_minute(since)
      == ["Permit {number} has stricter terms", "Permit {number} is suspended"]
  })
}

test "a closed bridge joins a stretch, though either road has an odd dash or a hidden character" {
  set_time_limit(2m)
  play(() => {
    (ann, eve) = (joined("ann"), an_engineer())
    odd = each("\u{ff0d}", "\u{fe63}", "\u{2e3a}", "\u{ad}", "\u{200b}", "\u{200e}", "\u{2060}")
    (on_bridge, on_stretch) =
      each((Text("SR{odd}9"), Text("SR 9")), (Text("SR 9"), Text("SR{odd}9")))
    _ = add_bridge(eve, "Mill", place("SR 9", "10"), limits_for(:normal))
    route = [stretch(on_stretch, "10", "20")]
    (number, since) = (get_permit(ann, dump_truck, route), checkpoint())
    _ = add_bridge(eve, "Dock", place("SR 09", "15"), limits_for(:barred))
    expect terms_of(ann, number) == "Valid: Mill normal"

    closed = limits_for(:barred).cut_by(100)
    _ = add_bridge(eve, "Culvert", place(on_bridge, "15"), closed)
    expect terms_of(ann, number) == "Suspended: Mill normal, Culvert barred"
    expect mail_after_a_minute(since) == ["Permit {number} is suspended"]
    expect refusal(ann, application(dump_truck, route))
      .starts_with("This truck can't cross Culvert")
  })
}

test "a permit takes a 201st bridge, though a new application can't" {
  set_time_limit(2m)
  play(() => {
    Desk { ann, eve, .. } = five_bridges()
    for i in 0..200 {
      _ = add_bridge(eve, "Span {i}", place("I-5", "{i}"), limits_for(:normal))
    }

    route = [stretch("I-5", "0", "199"), stretch("I-5", "199", "0")]
    number = get_permit(ann, dump_truck, route)
    _ = add_bridge(eve, "Extra", place("I-5", "50.5"), limits_for(:slow))
    expect sheet_of(ann, number).crossings.size == 201
      and sheet_of(ann, number).status == :tightened
    expect refusal(ann, application(dump_truck, route))
      == "A route can have up to 200 bridges, and this one has 201."
  })
}

test "a permit that's left with no bridges is still valid" with test_tabs {
  play(() => {
    Desk { ann, eve, weir, .. } = five_bridges()
    number = get_permit(ann, dump_truck, [stretch("SR 9", "11", "13")])
    move(eve, weir, place("US 30", "12.5"))
    tab = ann.open_tab("/permits/{number}")
    expect tab.texts(css("h1")) == ["Excavator Valid"]
      and tab.is_visible("No bridges are on this route now.")
    tab.visit("/")
    expect tab.texts(css("tbody td"))[1..3] == ["Valid Unread", "Cross normally"]

    move(eve, weir, place("SR 9", "12.5"))
    expect terms_of(ann, number) == "Stricter terms: Weir slow"
  })
}

test "a move from one leg to another changes nothing, and isn't blamed in a later email" {
  play(() => {
    Desk { ann, eve, weir, .. } = five_bridges()
    number = get_permit(ann, dump_truck, [stretch("SR 9", "10", "20"), stretch("US 30", "0", "5")])
    set_peer("smtp", :down)
    set_limits(eve, weir, limits_for(:alone), "Rust.")
    move(eve, weir, place("US 30", "1"))
    wait(1m)
    expect terms_of(ann, number) == "Stricter terms: Mill normal, Gorge alone, Weir alone"

    since = checkpoint()
    set_peer("smtp", :ok)
    wait(15m)
    expect unread_count(ann, number) == 1 and inbox("ann", since).subjects().size == 1
    expect inbox("ann", since).newest().lines()[1]
      == "The limits of Weir (US 30, milepost 1) have changed: Rust."
  })
}

test "an application that races a move is refused, or else suspended and its holder warned" {
  set_time_limit(5m)
  play(() => {
    Desk { ann, eve, ford, .. } = five_bridges()
    since = checkpoint()
    (mover, delay) = (each(0..3), each(0ms, 1ms, 20ms))
    outcomes = simulate(only: [], () => tasks.map_index(3, i => {
      if i != mover {
        wait(delay * i)
        return get_permit(ann, dump_truck, [stretch("SR 9", "10", "20")]) catch e { e.message }
      }

      move(eve, ford, place("SR 9", "15"))
      Text("")
    }))

    issued = outcomes.filter(it => it != "" and not it.contains("can't cross Ford")).sorted()
    expect issued.all(number => sheet_of(ann, number).status == :suspended)
    expect mail_after_a_minute(since) == issued.map(number => Text("Permit {number} is suspended"))
  })
}

// ## For the driver

// Gives a line for each leg, such as "1. SR 9, milepost 10 to 20: milepost 12.5 Weir Cross slowly".
fn driver_list(tab: BrowserTab) -> List<Text> {
  headings = tab.texts(css(".legs h3"))
  List.filled_by(headings.size, i => {
    entries = tab.texts(css(".legs > li:nth-child({i + 1}) li > *"))
    "{headings[i]}: {entries.chunks(3).list().map(parts => parts.join(" ")).join(", ")}"
  })
}

test "each leg lists its restricted bridges, even if an earlier leg met them" with test_tabs {
  set_time_limit(2m)
  play(() => {
    Desk { ann, eve, mill, weir, .. } = five_bridges()
    stretches = [
      stretch("SR 9", "10", "20"), stretch("SR 9", "20", "11"), stretch("US 30", "0", "5"),
    ]
    number = get_permit(ann, dump_truck, stretches + singles([mill, weir]))
    tab = ann.open_tab("/permits/{number}")
    tab.set_printing(each(false, true))
    expect driver_list(tab) == [
      "1. SR 9, milepost 10 to 20: milepost 12.5 Weir Cross slowly, milepost 20 Gorge Cross alone",
      "2. SR 9, milepost 20 to 11: milepost 20 Gorge Cross alone, milepost 12.5 Weir Cross slowly",
      "3. US 30, milepost 0 to 5: ",
      "4. Mill (SR 9, milepost 10): ",
      "5. Weir (SR 9, milepost 12.5): milepost 12.5 Weir Cross slowly",
    ]
    expect tab.bounding_box(css(".legs")).y < tab.bounding_box(css(".crossings")).y

    _ = add_bridge(eve, "Old Iron", place("SR9"), limits_for(:barred))
    tab.reload()
    expect driver_list(tab)[..2]
      .all(line => line.contains(": milepost unknown Old Iron Do not cross, milepost"))
  })
}
