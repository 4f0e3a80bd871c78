import test_tabs { css }
import server/scenarios {
  PeerResponse, TestClient, checkpoint, kill, move_clock, set_peer, start, stored_rows, wait,
}
import ../share/place { place }
import ../share/route { singles, stretch }
import ./bridges
import ./helpers {
  add_bridge, an_engineer, dump_truck, get_permit, id_of, inbox, joined, limits_for, move,
  one_bridge, semi, set_limits, sheet_of, signed_in, tandem_limits, terms_of,
}
import ./main { play }
import ./people
import ./permit_counts { PermitCount }
import ./permits

with scenarios

test "only the holder of an open permit that gets stricter is warned" {
  play(() => {
    (ann, bo, eve) = (joined("ann"), joined("bo"), an_engineer())
    mill = add_bridge(eve, "Mill")
    number = get_permit(ann, semi(40_000), singles([mill]))
    _ = get_permit(bo, semi(30_000), singles([mill]))
    _ = get_permit(bo, semi(40_000), singles([add_bridge(eve, "Gorge")]))
    bo.send(Server.permits.surrender(get_permit(bo, semi(40_000), singles([mill]))))

    since = checkpoint()
    set_limits(eve, mill, tandem_limits(35, 44, 48), "Rust.")
    wait(1m)
    set_limits(eve, mill, tandem_limits(40, 44, 48), "Repaired.")
    wait(1m)
    expect inbox("bo", since).emails.is_empty()
    sent = inbox("ann", since).emails
    expect sent.size == 1
    expect sent[0].lines() == [
      "Permit {number} has stricter terms.",
      "The limits of Mill (SR 9, milepost unknown) have changed: Rust.",
      "Cross at a crawl, without stopping or braking on the bridge.",
      "Axles 4–5: 40,000 lb in 4 ft 6 in. Crossing normally allows 35,000 lb within 5 ft.",
      "Check your current terms before you travel:",
      "https://app.example/permits/{number}",
    ]
  })
}

test "a suspension is mailed even if the server is killed just after it" {
  play(() => {
    eve = an_engineer()
    mill = add_bridge(eve, "Mill")
    number = get_permit(joined("ann"), semi(40_000), singles([mill]))
    since = checkpoint()
    set_limits(eve, mill, tandem_limits(0, 0, 0))
    kill()
    start([])
    wait(15m)
    expect inbox("ann", since).newest().body.contains("Permit {number} is suspended.")
  })
}

test "one cut warns every hauler, once for each permit that it makes stricter" {
  play(() => {
    eve = an_engineer()
    route = ["Ash", "Birch", "Cedar", "Dock", "Elm"].map(name => add_bridge(eve, name))
    names = ["ann", "bo", "cy"]
    expected = names.map(name => {
      hauler = joined(name)
      _ = get_permit(hauler, semi(30_000), singles(route))
      subjects: List<Text> = [
        "Permit {get_permit(hauler, semi(35_000), singles(route))} has stricter terms",
        "Permit {get_permit(hauler, semi(41_000), singles(route))} has stricter terms",
        "Permit {get_permit(hauler, semi(42_000), singles(route))} is suspended",
        "Permit {get_permit(hauler, semi(48_000), singles(route))} is suspended",
      ]
      subjects.sorted()
    })

    since = checkpoint()
    set_limits(eve, route[4], tandem_limits(30, 35, 41))
    wait(1m)
    expect names.map(name => inbox(name, since).subjects()) == expected
  })
}

test "a permit is warned about before its first day and on its last, but not after" {
  play(() => {
    (ann, eve) = (joined("ann"), an_engineer())
    mill = add_bridge(eve, "Mill")
    _ = get_permit(ann, semi(40_000), singles([mill]), days: (1, 1))
    (ending, coming) = (
      get_permit(ann, semi(40_000), singles([mill]), days: (1, 2)),
      get_permit(ann, semi(40_000), singles([mill]), days: (3, 9)),
    )
    move_clock(24h)

    since = checkpoint()
    set_limits(eve, mill, tandem_limits(0, 0, 0))
    wait(1m)
    expect inbox("ann", since).subjects()
      == [ending, coming].sorted().map(number => Text("Permit {number} is suspended"))
  })
}

test "a warning waits out the relay's outage, and names the run that's furthest over" {
  play(() => {
    eve = an_engineer()
    mill = add_bridge(eve, "Mill")
    _ = get_permit(joined("ann"), semi(40_000), singles([mill]))
    set_peer("smtp", :down)
    set_limits(eve, mill, tandem_limits(20, 25, 40))  // Axles 2 and 3 are over too, by less.
    wait(2m)

    since = checkpoint()
    set_peer("smtp", :ok)
    wait(15m)
    expect inbox("ann", since).newest().body.lines()[4..6] == [
      "Wait until the bridge is clear of all other traffic, and then cross at a crawl.",
      "Axles 4–5: 40,000 lb in 4 ft 6 in. Crossing slowly allows 25,000 lb within 5 ft.",
    ]
  })
}

test "nothing that an engineer types as the reason keeps a warning from being sent" {
  play(() => {
    eve = an_engineer()
    mill = add_bridge(eve, "Mill")
    number = get_permit(joined("ann"), semi(40_000), singles([mill]))
    since = checkpoint()
    reason = each(Text("Rust\r\n.\r\nQUIT"), Text("Rust\u{0}\r"), "🌉".repeat(300))
    set_limits(eve, mill, tandem_limits(0, 0, 0), reason)
    wait(1m)
    expect inbox("ann", since).newest().body.contains("/permits/{number}")
  })
}

test "a warning about one bridge still says that another has suspended the permit" {
  play(() => {
    eve = an_engineer()
    (gorge, mill) = (add_bridge(eve, "Gorge"), add_bridge(eve, "Mill"))
    (number, since) =
      (get_permit(joined("ann"), semi(40_000), singles([gorge, mill])), checkpoint())
    set_limits(eve, mill, tandem_limits(0, 0, 0), "Barge strike.")
    wait(1m)
    set_limits(eve, gorge, tandem_limits(35, 44, 48), "Rust.")
    wait(1m)
    newest = inbox("ann", since).newest()
    expect newest.subject == "Permit {number} is suspended"
    expect newest.lines().filter(line => line.starts_with("The limits")) == [
      "The limits of Mill (SR 9, milepost unknown) have changed: Barge strike.",
      "The limits of Gorge (SR 9, milepost unknown) have changed: Rust.",
    ]
  })
}

test "a warning that an outage has held up doesn't take back a later suspension" {
  play(() => {
    eve = an_engineer()
    mill = add_bridge(eve, "Mill")
    number = get_permit(joined("ann"), semi(40_000), singles([mill]))
    set_peer("smtp", :down)
    set_limits(eve, mill, tandem_limits(35, 44, 48))
    wait(20m)
    set_limits(eve, mill, tandem_limits(0, 0, 0))

    since = checkpoint()
    set_peer("smtp", :ok)
    wait(15m)
    expect inbox("ann", since).newest().subject == "Permit {number} is suspended"
  })
}

test "a suspension still arrives after a long outage, or after a full mailbox is emptied" {
  set_time_limit(2m)
  play(() => {
    eve = an_engineer()
    mill = add_bridge(eve, "Mill")
    number = get_permit(joined("ann"), semi(40_000), singles([mill]), days: (20, 25))
    (trouble, time) = each((PeerResponse.down, 80h), (PeerResponse.status(552), 5m))
    set_peer("smtp", trouble)
    set_limits(eve, mill, tandem_limits(0, 0, 0))
    wait(time)

    since = checkpoint()
    set_peer("smtp", :ok)
    wait(15m)
    expect inbox("ann", since).subjects() == ["Permit {number} is suspended"]
  })
}

test "shortening a limit can lift a suspension, which is unread but isn't mailed" with test_tabs {
  play(() => {
    (ann, eve, mill) = one_bridge()
    (number, since) = (get_permit(ann, dump_truck, singles([mill])), checkpoint())
    set_limits(eve, mill, limits_for(:barred))
    wait(1m)
    expect inbox("ann", since).subjects() == ["Permit {number} is suspended"]

    tab = eve.open_tab("/bridges/{mill}/limits")
    for field in ["Length of the bridge", "Length 1"] { tab.type(field, "19 ft") }
    for name in ["Normal", "Slow", "Alone"] { tab.type("{name} limit 1", "40000") }
    expect tab.texts(css(".tally dd")) == ["0", "0", "1", "0"]
    tab.type("Reason, which haulers will see", "Measured")
    tab.click("Save the limits")
    wait(1m)
    expect terms_of(ann, number) == "Valid: Mill normal"
    expect sheet_of(ann, number).changes.map(it => it.is_unread) == [true, true]
    expect inbox("ann", since).emails.size == 1
  })
}

test "respelling a road is a move, but changes no permit and sends no email" with test_tabs {
  play(() => {
    (ann, eve, mill) = one_bridge()
    (number, since) = (get_permit(ann, dump_truck, [stretch("SR 9", "10", "20")]), checkpoint())
    set_limits(eve, mill, limits_for(:slow))
    wait(1h)
    expect inbox("ann", since).subjects() == ["Permit {number} has stricter terms"]

    (respelled, cut_at) = (place("SR-9", "10"), eve.send(Server.bridges.list())[0].revised_at)
    expect move(eve, mill, respelled, none) fails e
      and e.message == "Give a reason for moving the bridge."
    move(eve, mill, respelled)
    wait(1m)
    expect eve.open_tab("/bridges/{mill}")
      .is_visible("Moved: SR 9, milepost 10 → SR-9, milepost 10")
    expect eve.send(Server.bridges.list())[0].revised_at == cut_at
    expect terms_of(ann, number) == "Stricter terms: Mill slow"
    expect sheet_of(ann, number).changes.size == 1 and inbox("ann", since).emails.size == 1
  })
}

test "a surrendered permit shows a later cut, with nothing to confirm and no email" with test_tabs {
  play(() => {
    (ann, eve, mill) = one_bridge()
    (number, since) = (get_permit(ann, dump_truck, singles([mill])), checkpoint())
    ann.send(Server.permits.surrender(number))
    set_limits(eve, mill, limits_for(:barred))
    wait(1m)

    tab = ann.open_tab("/permits/{number}")
    expect tab.texts(css(".permit-status")) == ["Surrendered"]
    expect tab.texts(css(".crossing .sign")) == ["Do not cross"]
    expect tab.texts(css(".was")) == ["Was: Cross normally"]
    expect tab.texts(css(".earlier h2, .earlier strong"))
      == ["Changes since it was issued", "Mill: Cross normally → Do not cross"]
    expect not tab.is_visible("I've read this") and inbox("ann", since).emails.is_empty()
    expect eve.send(Server.permit_counts.by_bridge()).is_empty()
  })
}

test "an email says why each crossing is stricter, with the strictest first" {
  play(() => {
    (ann, eve, mill) = one_bridge()
    weir = add_bridge(eve, "Weir", place("SR 9", "12.5"), limits_for(:normal))
    (number, since) = (get_permit(ann, dump_truck, [stretch("SR 9", "10", "20")]), checkpoint())
    set_limits(eve, mill, limits_for(:slow), "Deck")
    wait(1m)
    set_limits(eve, weir, limits_for(:alone), "Scour")
    wait(1m)
    _ = add_bridge(eve, "Culvert", place("SR 9", "15"), limits_for(:barred))
    wait(1m)

    expect inbox("ann", since).emails.map(it => it.subject) == [
      "Permit {number} has stricter terms",
      "Permit {number} has stricter terms",
      "Permit {number} is suspended",
    ]
    expect inbox("ann", since).newest().lines().filter(line => line.contains("milepost")) == [
      "Culvert (SR 9, milepost 15) has joined the route: The bridge was added.",
      "The limits of Weir (SR 9, milepost 12.5) have changed: Scour",
      "The limits of Mill (SR 9, milepost 10) have changed: Deck",
    ]
  })
}

test "a disabled hauler's permit stays valid, and is still suspended, mailed and counted" {
  play(() => {
    ((ann, eve, mill), admin) = (one_bridge(), signed_in("admin"))
    (number, since) = (get_permit(ann, dump_truck, singles([mill])), checkpoint())
    admin.send(Server.people.set_disabled(id_of(admin, "ann"), true))
    expect terms_of(eve, number) == "Valid: Mill normal"

    set_limits(eve, mill, limits_for(:barred))
    wait(1m)
    expect terms_of(eve, number) == "Suspended: Mill barred"
    expect inbox("ann", since).subjects() == ["Permit {number} is suspended"]
    expect eve.send(Server.permit_counts.by_bridge()).map(it => it.permits)
      == [PermitCount { open: 1, restricted: 1 }]
  })
}

// ## Warnings that pile up

test "a crossing that gets stricter while an email is on its way gets another" {
  play(() => {
    eve = an_engineer()
    mill = add_bridge(eve, "Mill")
    (number, since) = (get_permit(joined("ann"), semi(40_000), singles([mill])), checkpoint())
    set_peer("smtp", :slow(5s))
    set_limits(eve, mill, tandem_limits(35, 44, 48))
    wait(2s)
    set_limits(eve, mill, tandem_limits(0, 0, 0))
    wait(1m)
    expect inbox("ann", since).subjects()
      == ["Permit {number} has stricter terms", "Permit {number} is suspended"]
  })
}

test "a suspension doesn't wait for the next try of an earlier warning" {
  play(() => {
    eve = an_engineer()
    mill = add_bridge(eve, "Mill")
    number = get_permit(joined("ann"), semi(40_000), singles([mill]))
    set_peer("smtp", :status(552))
    set_limits(eve, mill, tandem_limits(35, 44, 48))
    wait(1m)

    since = checkpoint()
    set_peer("smtp", :ok)
    set_limits(eve, mill, tandem_limits(0, 0, 0))
    wait(5s)
    expect inbox("ann", since).subjects() == ["Permit {number} is suspended"]
  })
}

type Relay = working | slow | down
type Event = cut | cut_and_linger | relay(Relay) | crash
type Events = List<Event> where 4 <= it.size <= 9

table response(relay: Relay) -> PeerResponse {
  :working => :ok
  :slow    => :slow(2s)
  :down    => :down
}

// Each of the three bridges is cut in turn, and gets one condition stricter each time.
fn make_cut(engineer: TestClient, route: [Text], count: Int) {
  wear = 4 * (count / 3)
  limits = tandem_limits(36 - wear, 40 - wear, 44 - wear)
  set_limits(engineer, route[count % 3], limits, "Cut {count}.")
}

test "a permit never has more than one email waiting, and its last email has the last cut" (
  first: Relay,
  events: Events,
) {
  set_time_limit(5m)
  play(() => {
    (eve, names) = (an_engineer(), ["ann", "bo"])
    route = ["Ash", "Birch", "Cedar"].map(name => add_bridge(eve, name))
    permits = names.flat_map(name => {
      hauler = joined(name)
      List.filled_by(2, _ => (name, get_permit(hauler, semi(40_000), singles(route))))
    })

    since = checkpoint()
    var cuts = 0
    for event in [Event.relay(first), :cut_and_linger] + events[1..] {
      match event {
        :cut | :cut_and_linger => {
          make_cut(eve, route, cuts)
          cuts += 1
          if event == :cut_and_linger { wait(1s) }
        }
        :relay(relay) => set_peer("smtp", response(relay), optional: true)
        :crash => {
          kill()
          start([])
        }
      }

      // What waits can't grow with the number of changes, so it can't crowd out anyone's warning.
      expect stored_rows("kit_jobs").count(job => job.key.contains("warnings")) <= permits.size
    }

    set_peer("smtp", :ok, optional: true)
    wait(15m)
    for (name, number) in permits {
      sent = inbox(name, since).emails.filter(it => it.subject.contains(number))
      expect sent.last() is some(newest) and newest.body.contains("Cut {cuts - 1}.")
    }
  })
}
