import server/scenarios { checkpoint, kill, set_peer, start, wait }
import ../share/route { singles }
import ./helpers {
  add_bridge, an_engineer, get_permit, inbox, joined, semi, set_limits, tandem_limits,
}
import ./main { play }

test "each permit in several batches gets one warning, though a crash comes between them"
    with scenarios {
  set_time_limit(5m)
  play(() => {
    (ann, eve) = (joined("ann"), an_engineer())
    mill = add_bridge(eve, "Mill")
    numbers =
      List.filled_by(2 * permits_per_batch + 1, _ => get_permit(ann, semi(40_000), singles([mill])))
    set_peer("smtp", :down, optional: true)  // A mail that a crash cuts off may be sent twice.
    set_limits(eve, mill, tandem_limits(30, 44, 48))
    kill()

    since = checkpoint()
    set_peer("smtp", :ok)
    start([])

    // It's issued under the new limits, so it gets no warning.
    _ = get_permit(ann, semi(40_000), singles([mill]))
    wait(15m)
    expect inbox("ann", since).subjects()
      == numbers.sorted().map(number => Text("Permit {number} has stricter terms"))
  })
}
