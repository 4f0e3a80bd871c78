// Routes that have stretches. The numbered cases are those that came with the request for them.
import tasks
import test_tabs { BrowserTab, css }
import server/scenarios { Checkpoint, checkpoint, set_peer, wait }
import ../share/place { place }
import ../share/route { stretch }
import ./bridges { NewBridge }
import ./helpers {
  Roads, an_engineer, inbox, joined, label_for, limits_for, move, over, refusal, set_limits,
  signed_in,
}
import ./main { play }
import ./permit_list

with scenarios

test "case 1: a stretch has its road's bridges between its ends, in the order of travel" {
  play(() => {
    roads = Roads()
    expect roads.terms(roads.permit([stretch("sr-9", "10", "20")]))
      == "Valid: Mill normal, Weir slow, Gorge alone"
    expect roads.terms(roads.permit([stretch("sr-9", "20", "10")]))
      == "Valid: Gorge alone, Weir slow, Mill normal"
    expect roads.terms(roads.permit([stretch("sr-9", "10.01", "19.99")])) == "Valid: Weir slow"
    expect refusal(roads.ann, over([stretch("sr-9", "10", "20.01")]))
      .starts_with("This truck can't cross Quarry")
  })
}

test "case 2: a route needs real roads and a bridge, though a stretch may be empty" {
  play(() => {
    (roads, empty) = (Roads(), stretch("SR 9", "0", "5"))
    expect refusal(roads.ann, over([stretch("SR 99", "0", "50")] + roads.singles(["Mill"])))
      == "No bridge is on SR 99. Check the road's name."
    expect refusal(roads.ann, over([empty]))
      == "This route has no bridges. A permit needs at least one."
    expect roads.terms(roads.permit([empty] + roads.singles(["Mill"]))) == "Valid: Mill normal"

    move(roads.eve, roads.id("Ford"), place("US 31", "15"))
    expect refusal(roads.ann, over([stretch("US 30", "0", "5")] + roads.singles(["Mill"])))
      .starts_with("No bridge is on US 30")
  })
}

test "case 3: a bridge that several legs meet has one crossing, one change and one email" {
  play(() => {
    (roads, since) = (Roads(), checkpoint())
    number = roads.permit([stretch("SR 9", "11", "20"), stretch("SR 9", "20", "11")])
    expect roads.terms(number) == "Valid: Weir slow, Gorge alone"
    set_limits(roads.eve, roads.id("Weir"), limits_for(:alone))
    wait(1m)
    expect roads.sheet(number).changes.map(it => it.is_unread) == [true]
    expect inbox("ann", since).subjects() == ["Permit {number} has stricter terms"]
  })
}

test "a single bridge may be on a stretch too, and a route may have 200 legs" {
  play(() => {
    (roads, whole) = (Roads(), stretch("SR 9", "10", "20"))
    expect roads.terms(roads.permit(roads.singles(["Gorge"]) + [whole] + roads.singles(["Mill"])))
      == "Valid: Gorge alone, Mill normal, Weir slow"
    expect refusal(roads.ann, over(List.filled(200, whole))) == ""
    expect refusal(roads.ann, over(List.filled(201, whole))) == "A route can have up to 200 legs."
  })
}

test "bridges with no milepost come first, and ties go by number, in both directions" {
  play(() => {
    var roads = Roads()
    for (name, milepost) in [("Zinc", ""), ("arch", "12.5"), ("iron", ""), ("York", "12.50")] {
      roads.add(name, "S.R. 9", milepost, :normal)
    }

    expect roads.terms(roads.permit([stretch("SR 9", "10", "13")]))
      == "Valid: iron normal, Zinc normal, Mill normal, arch normal, Weir slow, York normal"
    expect roads.terms(roads.permit([stretch("SR 9", "13", "10")]))
      == "Valid: iron normal, Zinc normal, arch normal, Weir slow, York normal, Mill normal"
  })
}

test "two roads that share their numbers in the index don't share their bridges" {
  play(() => {
    var roads = Roads()
    expect spot_number("plumless", 0) == spot_number("buckeroo", 0)
    roads.add("Dock", "Plumless", "1", :slow)
    roads.add("Elm", "Buckeroo", "1", :barred)
    expect roads.terms(roads.permit([stretch("Plumless", "0", "2")])) == "Valid: Dock slow"
  })
}

test "a bridge's open permits include those that reach it by a stretch" with test_tabs {
  play(() => {
    roads = Roads()
    reaching = [
      roads.permit([stretch("SR 9", "20", "12.5")]),
      roads.permit(roads.singles(["Weir"])),
    ]
    _ = roads.permit([stretch("SR 9", "0", "12.49")])
    listed = roads.eve.send(Server.permit_list.over_bridge(roads.id("Weir")))
    expect listed.map(it => it.permit.number) == reaching.sorted()

    tab = roads.eve.open_tab("/bridges/{roads.id("Weir")}/limits")
    tab.click("Cut all to zero")
    expect tab.texts(css(".tally dd")) == ["2", "0", "0", "0"]
  })
}

// ## After a permit is issued

fn Roads.unread(self, number: Str) -> Int { @sheet(number).changes.count(it => it.is_unread) }

fn mail_after_a_minute(since: Checkpoint) -> List<Text> {
  wait(1m)
  inbox("ann", since).subjects()
}

test "cases 4 and 5: a new bridge joins a stretch at once, and leaves when it's moved away"
    with test_tabs {
  play(() => {
    var roads = Roads()
    p = roads.permit([stretch("SR 9", "10", "20")])
    (q, since) = (roads.permit(roads.singles(["Mill", "Weir", "Gorge"])), checkpoint())
    roads.add("Brook", "SR 9", "11", :normal)
    expect roads.terms(p) == "Valid: Mill normal, Brook normal, Weir slow, Gorge alone"
    expect roads.sheet(p).changes.is_empty() and mail_after_a_minute(since).is_empty()

    roads.add("Culvert", "SR 9", "15", :barred)
    expect roads.terms(p)
      == "Suspended: Mill normal, Brook normal, Weir slow, Culvert barred, Gorge alone"
    expect roads.unread(p) == 1 and mail_after_a_minute(since) == ["Permit {p} is suspended"]
    expect inbox("ann", since).newest().lines()[1..4] == [
      "Culvert (SR 9, milepost 15) has joined the route: The bridge was added.",
      "This truck is too heavy for this bridge, even alone.",
      "Axles 1–3: 52,000 lb in 19 ft 6 in. Crossing alone allows 51,999 lb within 40 ft.",
    ]

    (culvert, tab) = (roads.id("Culvert"), roads.ann.open_tab("/permits/{p}"))
    expect tab.texts(css(".crossing.is-barred .overloads strong")) == ["Axles 1–3: 1 lb over"]
    expect roads.eve.send(Server.permit_list.over_bridge(culvert)).map(it => it.permit.number)
      == [p]

    away = place("SR 9", "25")
    for person in [roads.ann, signed_in("admin")] {
      expect move(person, culvert, away) fails e and e.kind is :forbidden
    }

    expect move(roads.eve, culvert, away, none) fails e and e.message.starts_with("Give a reason")
    move(roads.eve, culvert, away, "Milepost mistyped")
    expect roads.ann.send(Server.bridges.history(culvert)).map(it => it.reason)
      == ["Milepost mistyped", "The bridge was added."]
    expect roads.terms(p) == "Valid: Mill normal, Brook normal, Weir slow, Gorge alone"
    expect roads.unread(p) == 2 and mail_after_a_minute(since).size == 1

    move(roads.eve, roads.id("Weir"), place("SR 9", "30"))
    expect roads.terms(p) == "Valid: Mill normal, Brook normal, Gorge alone"
    expect roads.terms(q) == "Valid: Mill normal, Weir slow, Gorge alone"
      and roads.sheet(q).changes.is_empty()
    tab.reload()
    expect tab.texts(css(".unread strong")) == [
      "Weir left the route: Cross slowly → Cross normally",
      "Culvert left the route: Do not cross → Cross normally",
      "Culvert joined the route: Cross normally → Do not cross",
    ]
  })
}

test "case 6: a bridge with no milepost is on every stretch, until it's given one" with test_tabs {
  play(() => {
    var roads = Roads()
    (p, since) = (roads.permit([stretch("SR 9", "10", "20")]), checkpoint())
    roads.add("Old Iron", "SR9", "", :slow)
    expect roads.terms(p) == "Stricter terms: Old Iron slow, Mill normal, Weir slow, Gorge alone"
    expect roads.ann.open_tab("/permits/{p}").texts(css(".crossing header div small"))[..2]
      == ["B-Old Iron · SR9, milepost unknown", "B-Mill · SR 9, milepost 10"]
    expect mail_after_a_minute(since) == ["Permit {p} has stricter terms"]

    move(roads.eve, roads.id("Old Iron"), place("SR9", "30"))
    set_limits(roads.eve, roads.id("Old Iron"), limits_for(:barred))
    expect roads.terms(p) == "Valid: Mill normal, Weir slow, Gorge alone"
    expect roads.unread(p) == 2 and mail_after_a_minute(since).size == 1

    move(roads.eve, roads.id("Old Iron"), place("SR9", "19.99"))
    expect roads.terms(p) == "Suspended: Mill normal, Weir slow, Old Iron barred, Gorge alone"
    expect mail_after_a_minute(since)
      == ["Permit {p} has stricter terms", "Permit {p} is suspended"]
  })
}

test "a closed bridge joins a stretch, though either road has an odd dash or a hidden character" {
  set_time_limit(2m)
  play(() => {
    var roads = Roads { ann: joined("ann"), eve: an_engineer() }
    odd = each("\u{ff0d}", "\u{fe63}", "\u{2e3a}", "\u{ad}", "\u{200b}", "\u{200e}", "\u{2060}")
    (on_bridge, on_stretch) =
      each((Text("SR{odd}9"), Text("SR 9")), (Text("SR 9"), Text("SR{odd}9")))
    roads.add("Mill", "SR 9", "10", :normal)
    route = [stretch(on_stretch, "10", "20")]
    (number, since) = (roads.permit(route), checkpoint())
    roads.add("Dock", "SR 09", "15", :barred)
    expect roads.terms(number) == "Valid: Mill normal"

    closed = limits_for(:barred).cut_by(100)
    label = label_for("Culvert", place(on_bridge, "15"))
    _ = roads.eve.send(Server.bridges.add(NewBridge { label, entry: closed }))
    expect roads.terms(number) == "Suspended: Mill normal, Culvert barred"
    expect mail_after_a_minute(since) == ["Permit {number} is suspended"]
    expect refusal(roads.ann, over(route)).starts_with("This truck can't cross Culvert")
  })
}

test "case 7: a permit takes a 201st bridge, though a new application can't" {
  set_time_limit(2m)
  play(() => {
    var roads = Roads()
    for i in 0..200 { roads.add("Span {i}", "I-5", "{i}", :normal) }
    route = [stretch("I-5", "0", "199"), stretch("I-5", "199", "0")]
    number = roads.permit(route)
    roads.add("Extra", "I-5", "50.5", :slow)
    expect roads.sheet(number).crossings.size == 201 and roads.sheet(number).status == :tightened
    expect refusal(roads.ann, over(route))
      == "A route can have up to 200 bridges, and this one has 201."
  })
}

test "a permit that's left with no bridges is still valid" with test_tabs {
  play(() => {
    roads = Roads()
    number = roads.permit([stretch("SR 9", "11", "13")])
    move(roads.eve, roads.id("Weir"), place("US 30", "12.5"))
    tab = roads.ann.open_tab("/permits/{number}")
    expect tab.texts(css("h1")) == ["Excavator Valid"]
      and tab.is_visible("No bridges are on this route now.")
    tab.visit("/")
    expect tab.texts(css("tbody td"))[1..3] == ["Valid Unread", "Cross normally"]

    move(roads.eve, roads.id("Weir"), place("SR 9", "12.5"))
    expect roads.terms(number) == "Stricter terms: Weir slow"
  })
}

test "a move from one leg to another changes nothing, and isn't blamed in a later email" {
  play(() => {
    roads = Roads()
    number = roads.permit([stretch("SR 9", "10", "20"), stretch("US 30", "0", "5")])
    set_peer("smtp", :down)
    set_limits(roads.eve, roads.id("Weir"), limits_for(:alone), "Rust.")
    move(roads.eve, roads.id("Weir"), place("US 30", "1"))
    wait(1m)
    expect roads.terms(number) == "Stricter terms: Mill normal, Gorge alone, Weir alone"

    since = checkpoint()
    set_peer("smtp", :ok)
    wait(15m)
    expect roads.unread(number) == 1 and inbox("ann", since).subjects().size == 1
    expect inbox("ann", since).newest().lines()[1]
      == "The limits of Weir (US 30, milepost 1) have changed: Rust."
  })
}

test "an application that races a move is refused, or else suspended and its holder warned" {
  set_time_limit(5m)
  play(() => {
    (roads, since) = (Roads(), checkpoint())
    (mover, delay) = (each(0..3), each(0ms, 1ms, 20ms))
    outcomes = simulate(only: [], () => tasks.map_index(3, i => {
      if i != mover {
        wait(delay * i)
        return roads.permit([stretch("SR 9", "10", "20")]) catch e { e.message }
      }

      move(roads.eve, roads.id("Ford"), place("SR 9", "15"))
      Text("")
    }))

    issued = outcomes.filter(it => it != "" and not it.contains("can't cross Ford")).sorted()
    expect issued.all(number => roads.sheet(number).status == :suspended)
    expect mail_after_a_minute(since) == issued.map(number => Text("Permit {number} is suspended"))
  })
}

// ## For the driver

// Gives a line for each leg, such as "1. SR 9, milepost 10 to 20: milepost 12.5 Weir Cross slowly".
fn driver_list(tab: BrowserTab) -> List<Text> {
  headings = tab.texts(css(".legs h3"))
  List.filled_by(headings.size, i => {
    entries = tab.texts(css(".legs > li:nth-child({i + 1}) li > *"))
    "{headings[i]}: {entries.chunks(3).list().map(parts => parts.join(" ")).join(", ")}"
  })
}

test "cases 1 and 3: each leg lists its restricted bridges, even if an earlier leg met them"
    with test_tabs {
  set_time_limit(2m)
  play(() => {
    var roads = Roads()
    number = roads.permit(
      [stretch("SR 9", "10", "20"), stretch("SR 9", "20", "11"), stretch("US 30", "0", "5")]
        + roads.singles(["Mill", "Weir"])
    )
    tab = roads.ann.open_tab("/permits/{number}")
    tab.set_printing(each(false, true))
    expect driver_list(tab) == [
      "1. SR 9, milepost 10 to 20: milepost 12.5 Weir Cross slowly, milepost 20 Gorge Cross alone",
      "2. SR 9, milepost 20 to 11: milepost 20 Gorge Cross alone, milepost 12.5 Weir Cross slowly",
      "3. US 30, milepost 0 to 5: ",
      "4. Mill (SR 9, milepost 10): ",
      "5. Weir (SR 9, milepost 12.5): milepost 12.5 Weir Cross slowly",
    ]
    expect tab.bounding_box(css(".legs")).y < tab.bounding_box(css(".crossings")).y

    roads.add("Old Iron", "SR9", "", :barred)
    tab.reload()
    expect driver_list(tab)[..2]
      .all(line => line.contains(": milepost unknown Old Iron Do not cross, milepost"))
  })
}
