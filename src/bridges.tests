import test_tabs { css }
import server/scenarios { TestClient, anonymous }
import ../share/rating_entry { entry }
import ./account { joined, signed_in }
import ./main { play }
import ./people { invited }

pub fn label_for(name: Str) -> BridgeLabel {
  BridgeLabel { number: "B-{name}", name, road: "SR 9" }
}

// A 40 ft bridge. Tests vary what it allows a tandem, in thousands of pounds.
pub fn tandem_limits(normal: Int, slow: Int, alone: Int) -> RatingEntry {
  entry(40, [(0, 22, 25, 28), (5, normal, slow, alone), (40, 100, 110, 120)])
}

pub fn add_bridge(engineer: TestClient, name: Str) -> Text {
  engineer.send(Server.bridges.add(NewBridge {
    label: label_for(name),
    entry: tandem_limits(40, 44, 48),
  }))
}

pub fn an_engineer(name: Str = "eve") -> TestClient { invited(name, :engineer).0 }

test "a new server has no bridges, and shows a visitor nothing" with scenarios, test_tabs {
  play(() => {
    expect joined("ann").open_tab("/bridges").is_visible("No engineer has added a bridge yet.")
    expect anonymous().send(Server.bridges.list()) fails e and e.kind is :signed_out
  })
}

test "an engineer adds a bridge, after correcting their mistakes" with scenarios, test_tabs {
  play(() => {
    tab = an_engineer().open_tab("/bridges")
    tab.click("Add a bridge")
    tab.type("Name", "Mill Creek")
    tab.type("Structure number", "B-17")
    tab.type("Road", "SR 9")
    tab.type("Length of the bridge", "40 ft 6 in")
    tab.click("Remove limit 2")
    for row, weights in [["20000", "22000", "24000"], ["70,000", "80,000", "90000.5"]] {
      for column, name in ["Normal", "Slow", "Alone"] {
        tab.type("{name} limit {row + 1}", weights[column])
      }
    }

    tab.click("Add the bridge")
    expect tab.texts(css(".field-error")) == ["Enter a whole number."]
    tab.type("Alone limit 2", "90000")
    tab.click("Add the bridge")
    expect tab.has_text(css("form"), "Add a limit for 40 ft 6 in or more")
    tab.type("Length 2", "41")
    tab.click("Add the bridge")
    expect tab.has_text(css("form"), "Enter whole feet and inches")
    tab.type("Length 2", "41'")
    tab.click("Add the bridge")

    expect tab.is_visible("B-17 · SR 9 · 40 ft 6 in long")
    expect tab.texts(css(".limits tbody td"))
      == ["One axle", "20,000", "22,000", "24,000", "41 ft", "70,000", "80,000", "90,000"]
    tab.click("Bridges")
    expect tab.texts(css("tbody td"))[..4] == ["Mill Creek", "B-17", "SR 9", "40 ft 6 in"]
  })
}

test "no two bridges share a number, however it's typed" with scenarios {
  play(() => {
    eve = an_engineer()
    _ = add_bridge(eve, "Mill")
    twin = BridgeLabel { number: " b-MILL ", name: "Other", road: "I-5" }
    expect eve.send(Server.bridges.add(NewBridge {
      label: twin,
      entry: tandem_limits(1, 2, 3),
    })) fails e and e.message == "Mill already has that number."
  })
}

test "neither a hauler nor an admin can add a bridge" with scenarios, test_tabs {
  play(() => {
    for person in [joined("ann"), signed_in("admin")] {
      tab = person.open_tab("/bridges")
      expect not tab.is_visible("Add a bridge")
      tab.visit("/bridges/new")
      expect tab.is_visible("Only an engineer can add a bridge.")
      expect add_bridge(person, "Mill") fails e and e.kind is :forbidden
    }
  })
}
