import tasks
import test_server
import test_tabs { css }
import server/scenarios { wait }
import ../share/place { place }
import ../share/route { singles }
import ./helpers {
  add_bridge, an_engineer, get_permit, invited, joined, label_for, semi, set_limits, signed_in,
  tandem_limits, unreadable_length,
}
import ./main { play }
import ./people

test "an engineer adds a bridge, after correcting their mistakes" with scenarios, test_tabs {
  play(() => {
    tab = an_engineer().open_tab("/bridges")
    tab.click("Add a bridge")
    tab.type("Name", "Mill Creek")
    tab.type("Structure number", "B-17")
    tab.type("Road", "SR 9")
    tab.type("Milepost (optional)", "12.50")
    tab.type("Length of the bridge", "40 ft 6 in")
    tab.click("Remove limit 2")
    for row, weights in [["20000", "22000", "24000"], ["70,000", "80,000", "90000.5"]] {
      for column, name in ["Normal", "Slow", "Alone"] {
        tab.type("{name} limit {row + 1}", weights[column])
      }
    }

    tab.click("Add the bridge")
    expect tab.texts(css(".field-error")) == ["Enter a whole number."]
    tab.type("Alone limit 2", "90000")
    tab.click("Add the bridge")
    expect tab.has_text(css("form"), "Add a limit for 40 ft 6 in or more")
    tab.type("Length 2", "41")
    tab.click("Add the bridge")
    expect tab.texts(css(".field-error")) == [unreadable_length]
    tab.type("Length 2", "41'")
    tab.click("Add the bridge")

    expect tab.is_visible("B-17 · SR 9, milepost 12.5 · 40 ft 6 in long")
    expect tab.texts(css(".limits tbody td"))
      == ["One axle", "20,000", "22,000", "24,000", "41 ft", "70,000", "80,000", "90,000"]
    tab.click("Bridges")
    expect tab.texts(css("tbody td"))[..5] == ["Mill Creek", "B-17", "SR 9", "12.5", "40 ft 6 in"]
  })
}

test "no two bridges share a number, however it's typed" with scenarios {
  play(() => {
    eve = an_engineer()
    _ = add_bridge(eve, "Mill")
    expect add_bridge(eve, "Other", place("I-5"), number: " b-MILL ") fails e
      and e.message == "Mill already has that number."
  })
}

test "neither a hauler nor an admin can add a bridge" with scenarios, test_tabs {
  play(() => {
    for person in [joined("ann"), signed_in("admin")] {
      tab = person.open_tab("/bridges")
      expect not tab.is_visible("Add a bridge")
      tab.visit("/bridges/new")
      expect tab.is_visible("Only an engineer can add a bridge.")
      expect add_bridge(person, "Mill") fails e and e.kind is :forbidden
    }
  })
}

// ## Changing a bridge

test "a change of limits is recorded with its engineer, reason and figures"
    with scenarios, test_tabs {
  play(() => {
    mill = add_bridge(an_engineer(), "Mill")
    tab = an_engineer("raj").open_tab("/bridges/{mill}")
    tab.click("Change limits")
    tab.type("Reason, which haulers will see", "Cracked girder")
    tab.click("Save the limits")
    expect tab.is_visible("Those are already the bridge's limits.")
    tab.type("Length of the bridge", "38 ft")
    tab.type("Normal limit 2", "36000")
    tab.type("Alone limit 2", "45000")
    tab.type("Length 3", "39 ft")
    tab.click("Save the limits")

    expect tab.texts(css(".timeline strong")) == ["Cracked girder", "The bridge was added."]
    expect tab.texts(css(".timeline small")).map(line => Text(line.cut(' ').0)) == ["raj", "eve"]
    expect tab.texts(css(".timeline p")) == [
      "Length: 40 ft → 38 ft",
      "Within 5 ft: normal 40,000 → 36,000 lb, alone 48,000 → 45,000 lb",
      "Within 39 ft: added, at 100,000 / 110,000 / 120,000 lb",
      "Within 40 ft: removed, was 100,000 / 110,000 / 120,000 lb",
    ]
    expect tab.texts(css(".limits tbody td"))[4..8] == ["5 ft", "36,000", "44,000", "45,000"]
  })
}

test "a bridge's or a limit's length with no unit is refused in one sentence"
    with scenarios, test_tabs {
  play(() => {
    eve = an_engineer()
    tab = eve.open_tab("/bridges/{add_bridge(eve, "Mill")}/limits")
    tab.type(each("Length of the bridge", "Length 2"), "54")
    tab.type("Reason, which haulers will see", "Measured")
    tab.click("Save the limits")
    expect tab.texts(css(".field-error")) == [unreadable_length]
  })
}

test "a cut of every limit is saved once, even if its reply is lost" with scenarios, test_tabs {
  play(() => {
    eve = an_engineer()
    mill = add_bridge(eve, "Mill")
    tab = eve.open_tab("/bridges/{mill}/limits")
    tab.click("Cut all by 25%")
    tab.type("Reason, which haulers will see", "Scour")
    tab.set_network(:lost_reply(1))
    tab.click("Save the limits")
    wait(45s)
    expect tab.texts(css(".limits tbody td"))[..4] == ["One axle", "16,500", "18,750", "21,000"]
    expect eve.send(Server.bridges.history(mill)).size == 2
  })
}

test "of two engineers who save at once, neither undoes the other unawares" with scenarios {
  play(() => {
    engineers = [an_engineer("eve"), an_engineer("raj")]
    mill = add_bridge(engineers[0], "Mill")
    replies = tasks.map_index(2, i => {
      change = Edit.of(tandem_limits(40, 44, 48), tandem_limits(30 + i, 44, 48))
      engineers[i].post_call(Server.bridges.revise(mill, change, "Inspected"))
    })

    expect replies.count(reply => reply.status() == 200) == 1
    expect replies.count(reply => reply.contains("changed_elsewhere")) == 1
    expect engineers[0].send(Server.bridges.history(mill)).size == 2
  })
}

test "a form that's out of date keeps the cut that another engineer has made"
    with scenarios, test_tabs {
  play(() => {
    eve = an_engineer()
    mill = add_bridge(eve, "Mill")
    tab = an_engineer("raj").open_tab("/bridges/{mill}/limits")
    tab.type("Alone limit 2", "46000")
    tab.type("Reason, which haulers will see", "Rust")
    set_limits(eve, mill, tandem_limits(30, 44, 48))
    wait(3s)
    tab.click("Save the limits")
    expect eve.send(Server.bridges.history(mill)).size == 2
    tab.click("Save the limits")
    expect RatingEntry(eve.send(Server.bridges.one(mill)).rating) == tandem_limits(30, 44, 46)
  })
}

test "an engineer renames a bridge, but can't give it another's number" with scenarios, test_tabs {
  play(() => {
    eve = an_engineer()
    _ = add_bridge(eve, "Gorge")
    tab = eve.open_tab("/bridges/{add_bridge(eve, "Mill")}")
    tab.click("Edit details")
    tab.type("Structure number", "B-Gorge")
    tab.click("Save")
    expect tab.is_visible("Gorge already has that number.")
    tab.type("Structure number", "B-Mill")
    tab.type("Name", "Old Mill")
    tab.click("Save")
    expect tab.texts(css("h1")) == ["Old Mill"]
  })
}

test "a hauler, an admin and a former engineer can't change a bridge" with scenarios, test_tabs {
  play(() => {
    ((eve, eve_id), admin) = (invited("eve", :engineer), signed_in("admin"))
    mill = add_bridge(eve, "Mill")
    admin.send(Server.people.set_role(eve_id, :hauler))
    for person in [joined("ann"), admin, eve] {
      tab = person.open_tab("/bridges/{mill}")
      expect not tab.is_visible("Change limits") and not tab.is_visible("Edit details")
      expect set_limits(person, mill, tandem_limits(90, 90, 90)) fails e and e.kind is :forbidden
      renaming = Server.bridges.relabel(mill, Edit.of(label_for("Mill"), label_for("Mine")), none)
      expect person.send(renaming) fails e and e.kind is :forbidden
    }
  })
}

// ## Moving a bridge

test "a move needs a reason and a good milepost, and is recorded under its engineer"
    with scenarios, test_tabs {
  play(() => {
    mill = add_bridge(an_engineer(), "Mill")
    wait(1h)
    tab = an_engineer("raj").open_tab("/bridges/{mill}")
    expect tab.is_visible("B-Mill · SR 9, milepost unknown · 40 ft long")
    tab.click("Edit details")
    for typed in ["12.505", "-1", "1000"] {
      tab.type("Milepost (optional)", typed)
      tab.click("Save")
      expect tab.texts(css(".field-error"))
        == ["This must be from 0 to 999.99, with up to two decimals."]
    }

    tab.type("Milepost (optional)", "999.99")
    tab.click("Save")
    expect tab.texts(css(".field-error")) == ["Give a reason for moving the bridge."]
    tab.type("Reason for the move, which haulers will see", "Surveyed")
    for step in ["Save", "Edit details"] { tab.click(step) }
    tab.type("Road", "US 30")
    tab.type("Milepost (optional)", "")
    tab.type("Reason for the move, which haulers will see", "Renumbered")
    tab.click("Save")

    expect tab.texts(css(".timeline strong")) == ["Renumbered", "Surveyed", "The bridge was added."]
    expect tab.texts(css(".timeline small")).map(line => Text(line.cut(' ').0))
      == ["raj", "raj", "eve"]
    expect tab.texts(css(".timeline p")) == [
      "Moved: SR 9, milepost 999.99 → US 30, milepost unknown",
      "Moved: SR 9, milepost unknown → SR 9, milepost 999.99",
    ]
    tab.click("Bridges")
    expect tab.texts(css("tbody td"))[2..]
      == ["US 30", "Unknown", "40 ft", "Mar 1, 2027, 9:00 AM", "0", "0"]
  })
}

test "of two engineers who move a bridge at once, one is told of the other's move" with scenarios {
  play(() => {
    engineers = [an_engineer("eve"), an_engineer("raj")]
    (mill, seen) = (add_bridge(engineers[0], "Mill"), label_for("Mill"))
    replies = tasks.map_index(2, i => {
      change = Edit.of(seen, label_for("Mill", place("SR 9", "{i}")))
      engineers[i].post_call(Server.bridges.relabel(mill, change, "Surveyed"))
    })

    expect replies.count(reply => reply.status() == 200) == 1
    expect replies.count(reply => reply.contains("changed_elsewhere")) == 1
    expect engineers[0].send(Server.bridges.history(mill)).size == 2
  })
}

// ## Limits that haven't been saved

test "a new bridge's limits survive a reload, until the engineer cancels"
    with scenarios, test_tabs {
  play(() => {
    tab = an_engineer().open_tab("/bridges/new")
    tab.type("Name", "Mill Creek")
    tab.click("Add a limit")
    tab.type("Length 4", "80 ft")
    wait(5s)
    tab.reload()
    expect tab.value("Name") == "Mill Creek" and tab.value("Length 4") == "80 ft"
    for step in ["Cancel", "Add a bridge"] { tab.click(step) }
    expect tab.value("Name") == "" and not tab.is_visible("Length 4")
  })
}

test "a change of limits survives a reload, and is gone once it's canceled or saved"
    with scenarios, test_tabs {
  play(() => {
    eve = an_engineer()
    tab = eve.open_tab("/bridges/{add_bridge(eve, "Mill")}/limits")
    tab.click("Cut all by 25%")
    tab.type("Normal limit 2", "20000")
    tab.type("Reason, which haulers will see", "Scour")
    wait(5s)
    tab.reload()
    expect tab.value("Normal limit 1") == "16500" and tab.value("Normal limit 2") == "20000"
    expect tab.screen().contains("Scour")

    (button, limit) = each(("Cancel", "22000"), ("Save the limits", "16500"))
    tab.type("Reason, which haulers will see", "Scour")
    for step in [button, "Change limits"] { tab.click(step) }
    expect tab.value("Normal limit 1") == limit and not tab.is_visible("Discard")
  })
}

// ## Saving without the permits

test "an engineer closes a bridge while the preview is still finding its permits"
    with scenarios, test_tabs {
  play(() => {
    eve = an_engineer()
    _ = add_bridge(eve, "Mill")
    tab = eve.open_tab("/bridges")
    tab.set_network(:lost_request(test_server.every_time), only: "/_calls/permit_")
    for step in ["Mill", "Change limits", "Cut all to zero"] { tab.click(step) }
    tab.type("Reason, which haulers will see", "Barge strike")
    expect tab.is_visible("Finding the permits over this bridge…")
    tab.click("Save the limits")
    expect tab.texts(css(".timeline strong")) == ["Barge strike", "The bridge was added."]
  })
}

type Save = new_limits | new_place | new_name

test "the first press saves any change to a bridge, whatever becomes of the calls about its permits"
    with scenarios, test_tabs {
  set_time_limit(5m)
  play(() => {
    eve = an_engineer()
    mill = add_bridge(eve, "Mill")
    _ = get_permit(joined("ann"), semi(40_000), singles([mill]))
    tab = eve.open_tab("/bridges")
    network =
      each(test_server.NetworkMode.ok, :late_reply(1m), :lost_request(test_server.every_time))
    if network is not :ok { tab.set_network(network, only: "/_calls/permit_") }
    tab.click("Mill")
    save = each(Save.new_limits, :new_place, :new_name)
    tab.click(if save == :new_limits { "Change limits" } else { "Edit details" })
    match save {
      :new_limits => {
        tab.click("Cut all to zero")
        tab.type("Reason, which haulers will see", "Barge strike")
      }
      :new_place => {
        tab.type("Milepost (optional)", "12")
        tab.type("Reason for the move, which haulers will see", "Surveyed")
      }
      :new_name => tab.type("Name", "Old Mill")
    }

    // By the last of these, the page has given up on a call that's lost.
    wait(each(0s, 5s, 45s))
    before = eve.send(Server.bridges.one(mill))
    tab.click(if save == :new_limits { "Save the limits" } else { "Save" })
    expect eve.send(Server.bridges.one(mill)) != before and tab.count(css("form")) == 0
  })
}
