import server/scenarios { checkpoint, kill, last_as_reply, start, wait }
import ./account { joined }
import ./applications { get_permit }
import ./bridges { add_bridge, an_engineer, set_limits, tandem_limits }
import ./main { play }
import ./permits

with scenarios

test "only the holder of an open permit that gets stricter is warned" {
  play(() => {
    (ann, bo, eve) = (joined("ann"), joined("bo"), an_engineer())
    mill = add_bridge(eve, "Mill")
    number = get_permit(ann, 40_000, [mill])
    _ = get_permit(bo, 30_000, [mill])
    _ = get_permit(bo, 40_000, [add_bridge(eve, "Gorge")])
    bo.send(Server.permits.surrender(get_permit(bo, 40_000, [mill])))

    since = checkpoint()
    set_limits(eve, mill, tandem_limits(35, 44, 48), "Rust.")
    set_limits(eve, mill, tandem_limits(40, 44, 48), "Repaired.")
    wait(1m)
    expect since.outgoing_calls("MAIL bo@example.com").is_empty()
    sent = since.outgoing_calls("MAIL ann@example.com")
    expect sent.size == 1
    expect last_as_reply(sent).body.lines().filter(line => not line.is_blank()) == [
      "Permit {number} has stricter terms.",
      "The limits of Mill on SR 9 have changed: Rust.",
      "Cross at a crawl, without stopping or braking on the bridge.",
      "Axles 4–5: 40,000 lb in 4 ft 6 in. Crossing normally allows 35,000 lb within 5 ft.",
      "Check your current terms before you travel:",
      "https://app.example/permits/{number}",
    ]
  })
}

test "a suspension is mailed even if the server is killed just after it" {
  play(() => {
    eve = an_engineer()
    mill = add_bridge(eve, "Mill")
    number = get_permit(joined("ann"), 40_000, [mill])
    since = checkpoint()
    set_limits(eve, mill, tandem_limits(0, 0, 0))
    kill()
    start([])
    wait(15m)
    expect last_as_reply(since.outgoing_calls("MAIL ann@example.com"))
      .contains("Permit {number} is suspended.")
  })
}
