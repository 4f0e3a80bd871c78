// These read a permit's terms back from its page. Each figure was worked out by hand from `semi`,
// whose axles weigh 12, 15, 15, 21 and 21 thousand pounds here.
import test_tabs { css }
import server/scenarios { becomes_true, move_clock, wait }
import ../share/rating_entry { entry }
import ../share/route { singles }
import ../share/truck { Truck }
import ./helpers { add_bridge, an_engineer, get_permit, joined, semi, set_limits, tandem_limits }
import ./main { play }

with scenarios, test_tabs

test "a permit shows its truck, and how to cross each bridge in order" {
  play(() => {
    (ann, eve) = (joined("ann"), an_engineer())
    (gorge, mill, weir) =
      (add_bridge(eve, "Gorge"), add_bridge(eve, "Mill"), add_bridge(eve, "Weir"))
    set_limits(eve, gorge, tandem_limits(42, 44, 48))
    set_limits(eve, weir, tandem_limits(30, 41, 42))
    tab = ann.open_tab("/permits/{get_permit(ann, semi(42_000), singles([weir, gorge, mill]))}")

    expect tab.texts(css("h1")) == ["Excavator Valid"] and tab.count(css(".alert, .was")) == 0
    expect tab.texts(css(".trip dd")) == ["84,000 lb", "53 ft 10 in", "Mar 1, 2027", "Mar 5, 2027"]
    expect tab.texts(css(".trip .axle-weight"))
      == ["12,000", "15,000", "15,000", "21,000", "21,000"]
    expect tab.texts(css(".trip .spacing")) == ["15 ft", "4 ft 4 in", "30 ft", "4 ft 6 in"]
    expect tab.texts(css(".crossing h3")) == ["Weir", "Gorge", "Mill"]
    expect tab.texts(css(".crossing .sign")) == ["Cross alone", "Cross normally", "Cross slowly"]
    expect tab.texts(css(".instruction")) == [
      "Wait until the bridge is clear of all other traffic, and then cross at a crawl.",
      "Cross at a crawl, without stopping or braking on the bridge.",
    ]
    expect tab.texts(css(".overloads strong"))
      == ["Axles 4–5: 1,000 lb over", "Axles 4–5: 2,000 lb over"]
    expect tab.texts(css(".overloads small")) == [
      "42,000 lb in 4 ft 6 in. Crossing slowly allows 41,000 lb within 5 ft.",
      "42,000 lb in 4 ft 6 in. Crossing normally allows 40,000 lb within 5 ft.",
    ]
  })
}

test "an open permit shows stricter terms and then a suspension, with the axles responsible" {
  play(() => {
    (ann, eve) = (joined("ann"), an_engineer())
    mill = add_bridge(eve, "Mill")
    tab = ann.open_tab("/permits/{get_permit(ann, semi(42_000), singles([mill]))}")

    set_limits(eve, mill, tandem_limits(20, 41, 48))
    expect becomes_true(5s, () => tab.texts(css(".permit-status")) == ["Stricter terms"])
    expect tab.is_visible("This permit is still valid, but its terms are now stricter at Mill.")
    expect tab.texts(css(".was")) == ["Was: Cross slowly"]
    expect tab.texts(css(".marked .axle-number")) == ["4", "5"]

    set_limits(eve, mill, entry(40, [(0, 20, 20, 20), (5, 40, 40, 40), (40, 60, 60, 60)]))
    expect becomes_true(5s, () => tab.texts(css(".permit-status")) == ["Suspended"])
    expect tab.has_text(css(".alert.danger"), "the truck can no longer cross Mill.")
    expect tab.texts(css(".instruction"))
      == ["This truck is too heavy for this bridge, even alone."]
    expect tab.texts(css(".marked .axle-number")) == ["2", "3", "4", "5"]
    expect tab.texts(css(".band-label")) == ["Axles 2–5"]
    expect tab.texts(css(".overloads strong"))
      == ["Axles 2–5: 12,000 lb over", "Axles 4–5: 2,000 lb over", "Axle 4: 1,000 lb over"]
    expect tab.texts(css(".overloads small"))[2..]
      == ["21,000 lb. Crossing alone allows 20,000 lb on one axle.", "And 1 more run."]
  })
}

test "a long route's page shows every bridge, and says not to travel if the last is closed" {
  play(() => {
    (ann, eve) = (joined("ann"), an_engineer())
    names: List<Text> = ["Ash", "Birch", "Cedar", "Dock", "Elm", "Fir"]
    route = names.map(name => add_bridge(eve, name))
    number = get_permit(ann, semi(42_000), singles(route))
    set_limits(eve, route[5], tandem_limits(0, 0, 0))

    tab = ann.open_tab("/permits/{number}")
    expect tab.texts(css("h1")) == ["Excavator Suspended"]
    expect tab.texts(css(".alert"))
      == ["Do not travel. This permit is suspended, because the truck can no longer cross Fir."]
    expect tab.texts(css(".crossing h3")) == names
    expect tab.texts(css(".crossing .sign"))[4..] == ["Cross slowly", "Do not cross"]

    tab.click("Use again")
    expect tab.has_text(css("aside"), "This route isn't allowed.")
    tab.visit("/")
    expect tab.texts(css("tbody td"))[1..3] == ["Suspended Unread", "Do not cross"]
  })
}

test "a permit allows no travel before its first day, though its terms can get stricter" {
  play(() => {
    (ann, eve) = (joined("ann"), an_engineer())
    mill = add_bridge(eve, "Mill")
    tab = ann.open_tab("/permits/{get_permit(ann, semi(40_000), singles([mill]), days: (2, 5))}")
    expect tab.texts(css("h1")) == ["Excavator Not yet valid"]
    expect tab.texts(css(".alert")) == ["This permit allows no travel until Mar 2, 2027."]
    expect ann.open_tab("/").texts(css(".stats dd")) == ["0", "0", "0", "0"]

    set_limits(eve, mill, tandem_limits(30, 44, 48))
    tab.reload()
    expect tab.texts(css("h1")) == ["Excavator Stricter terms, not yet valid"]
    expect tab.texts(css(".alert"))
      == ["This permit allows no travel until Mar 2, 2027, and its terms are now stricter at Mill."]
    expect ann.open_tab("/").texts(css(".stats dd")) == ["0", "1", "0", "1"]

    move_clock(15h)  // It's now just after midnight.
    tab.reload()
    expect tab.texts(css("h1")) == ["Excavator Stricter terms"]
  })
}

test "only its holder is offered Surrender, and another hauler sees nothing" {
  play(() => {
    (ann, eve) = (joined("ann"), an_engineer())
    address = "/permits/{get_permit(ann, semi(42_000), singles([add_bridge(eve, "Mill")]))}"
    expect joined("bo").open_tab(address).is_visible("There's no such permit, or it isn't yours.")
    expect not eve.open_tab(address).is_visible("Surrender")

    tab = ann.open_tab(address)
    tab.click("Surrender")
    tab.click("Surrender it")
    expect tab.is_visible("This permit was surrendered, and allows no travel.")
    expect not tab.is_visible("Surrender")
  })
}

test "a permit lists the changes that affected it, and an engineer sees when they're read" {
  play(() => {
    (ann, eve) = (joined("ann"), an_engineer())
    (gorge, mill) = (add_bridge(eve, "Gorge"), add_bridge(eve, "Mill"))
    set_limits(eve, gorge, tandem_limits(42, 44, 48), "Before the permit")
    address = "/permits/{get_permit(ann, semi(42_000), singles([gorge, mill]))}"
    set_limits(eve, gorge, tandem_limits(10, 10, 10), "Barge strike")
    set_limits(eve, mill, tandem_limits(39, 43, 47), "Too slight to matter")
    set_limits(eve, mill, tandem_limits(39, 41, 47), "Rust")
    set_limits(eve, gorge, tandem_limits(40, 44, 48), "Shored up")

    (tab, office) = (ann.open_tab(address), eve.open_tab(address))
    expect tab.texts(css(".unread strong")) == [
      "Gorge: Do not cross → Cross slowly",
      "Mill: Cross slowly → Cross alone",
      "Gorge: Cross normally → Do not cross",
    ]
    expect office.is_visible("ann hasn't confirmed reading this.")
    expect not office.is_visible("I've read this")
    tab.click("I've read this")
    expect tab.texts(css(".earlier p")) == ["Shored up", "Rust", "Barge strike"]
    expect becomes_true(5s, () => office.count(css(".unread")) == 0)
  })
}

test "every run can be read against its limit, in a table and on a chart" {
  play(() => {
    (ann, mill) = (joined("ann"), add_bridge(an_engineer(), "Mill"))
    tab = ann.open_tab("/permits/{get_permit(ann, semi(42_000), singles([mill]))}")
    tab.click("All runs on Mill")
    expect tab.is_visible("All 15 runs of axles on Mill")
    cells = tab.texts(css(".runs tbody td"))
    expect cells[..6] == ["Axles 4–5", "4 ft 6 in", "42,000", "44,000", "2,000", "Cross slowly"]
    expect cells.count(cell => cell == "Longer than the bridge") == 2  // Axles 1–4 and 1–5

    // The chart's floor is at 210, and each unit above that is 700 lb.
    expect tab.texts(css(".chart .reach")) == ["One axle", "≤ 5 ft", "≤ 40 ft"]
    expect tab.texts(css(".chart .weight"))[3..] == ["105,000 lb", "140,000 lb"]
    expect tab.count(css(".chart circle")) == 13
    expect tab.attribute(css(`circle[cx="352"][cy="150"]`), "data-tip") == "Axles 4–5: 42,000 lb"
    expect tab.attribute(css(`.is-normal[x="222"]`), "y") == "153"
    expect tab.attribute(css(`.is-slow[x="222"]`), "y") == "148"
    expect tab.attribute(css(`.is-alone[x="222"]`), "y") == "142"
  })
}

test "a page that's left open stops calling a permit valid when its last day ends" {
  play(() => {
    (ann, mill) = (joined("ann"), add_bridge(an_engineer(), "Mill"))
    number = get_permit(ann, semi(40_000), singles([mill]), days: (1, 1))
    wait(14h + 55m)
    tab = ann.open_tab("/permits/{number}")
    expect tab.texts(css("h1")) == ["Excavator Valid"]
    wait(7m)
    expect tab.texts(css("h1")) == ["Excavator Expired"]
  })
}

test "a phone shows every weight and spacing of 13 axles, with no scrolling sideways" {
  play(() => {
    (ann, mill) = (joined("ann"), add_bridge(an_engineer(), "Mill"))
    truck = Truck {
      weights: List.filled_by(13, i => 20_000 + 10 * i),
      spacings: [190, 54, 3_599, 61, 62, 480, 63, 64, 490, 65, 66, 500],
    }

    tab = ann.open_tab("/permits/{get_permit(ann, truck, singles([mill]))}")
    tab.resize(390, 800)
    expect tab.texts(css(".trip .load")) == truck.weights.map(it => it.with_commas())
    expect tab.texts(css(".trip .gap")).join(", ")
      == "15 ft 10 in, 4 ft 6 in, 299 ft 11 in, 5 ft 1 in, 5 ft 2 in, 40 ft, 5 ft 3 in, 5 ft 4 in, 40 ft 10 in, 5 ft 5 in, 5 ft 6 in, 41 ft 8 in"
    expect tab.texts(css(".is-responsible .wheel")) == ["2", "3"]

    boxes = tab.bounding_boxes(css(".load, .gap"))
    expect boxes.size == 2 * (13 + 12)  // The truck is drawn again on Mill's card.
    expect boxes.all(box => box.height >= 14.0 and box.x >= 0.0 and box.x + box.width <= 390.0)
    for part in ["html", ".trip .truck", ".evidence .truck"] {
      expect not tab.overflows_horizontally(css(part))
    }
  })
}
