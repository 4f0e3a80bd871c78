// Adding a single bridge to an application.
import test_tabs { BrowserTab, css }
import server/scenarios
import ../share/bridge_label { BridgeLabel }
import ../share/limits { Condition }
import ../share/place { place }
import ./account { joined }
import ./applications { open_application }
import ./bridges { NewBridge, an_engineer }
import ./finding { Roads, limits_for }
import ./main { play }

with scenarios, test_tabs

fn add(roads: Roads, name: Str, number: Str, condition: Condition = :normal) {
  label = BridgeLabel { number, name, place: place("SR 9") }
  _ = roads.eve.send(Server.bridges.add(NewBridge { label, entry: limits_for(condition) }))
}

// Creek 100 to Creek 399, and then Creek 7, which bars the truck.
fn creeks() -> Roads {
  roads = Roads { ann: joined("ann"), eve: an_engineer() }
  for number in 100..400 { add(roads, "Creek {number}", "{number}") }
  add(roads, "Creek 7", "7", :barred)
  roads
}

// The name and the number of each bridge that's offered, such as "Creek 7 7".
fn offers(tab: BrowserTab, typed: Str) -> List<Text> {
  tab.type("Add a bridge", typed)
  tab.texts(css("[role=option]")).map(line => Text(line.cut_text(" · ").0))
}

const more_match = "More bridges match. Keep typing to narrow the list."

test "a bridge's exact number or name offers it first, however many others match" {
  set_time_limit(5m)
  play(() => {
    roads = creeks()
    tab = open_application(roads)
    for typed in ["Creek 7", " creek 7 ", "7"] {
      offered = offers(tab, typed)
      expect offered[..3] == ["Creek 7 7", "Creek 107 107", "Creek 117 117"]
      expect offered.size == 20 and tab.is_visible(more_match)
    }

    tab.press_in("Add a bridge", "enter")
    tab.click("Get the permit")
    expect tab.has_text(css("form"), "This truck can't cross Creek 7, even alone.")
    expect offers(tab, "Creek 399") == ["Creek 399 399"] and not tab.is_visible(more_match)

    add(roads, "7", "A-1")
    other_tab = roads.ann.open_tab("/permits/new", browser: "phone")
    expect offers(other_tab, "7")[..3] == ["Creek 7 7", "7 A-1", "Creek 107 107"]
  })
}

test "more are only said to match past 20, and a long name with wide letters is matched whole" {
  play(() => {
    roads = Roads { ann: joined("ann"), eve: an_engineer() }
    (start, tab) = ("橋".repeat(70), roads.ann.open_tab("/permits/new"))
    for i in 0..20 { add(roads, "{start}1{i}", "B-{i}") }
    expect offers(tab, "b-").size == 20 and not tab.is_visible(more_match)
    add(roads, "{start}1", "B-20")
    expect offers(tab, "\u{a0}{start}1")[0] == "{start}1 B-20"
    expect offers(tab, "b-").size == 20 and tab.is_visible(more_match)
  })
}
