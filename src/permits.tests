import calls { Edit }
import tasks
import server/scenarios { TestClient, anonymous, checkpoint, kill, start, wait }
import ../share/limits { Condition }
import ../share/route { singles }
import ./bridges
import ./helpers {
  add_bridge, an_engineer, get_permit, inbox, joined, semi, set_limits, sheet_of, signed_in,
  tandem_limits,
}
import ./main { play, play_in_zone }

with scenarios

fn standing(person: TestClient, number: Str) -> (Status, List<Condition>) {
  sheet = sheet_of(person, number)
  (sheet.status, sheet.crossings.map(it => it.condition))
}

test "a permit follows its bridges' limits down and up, and through a restart" {
  play(() => {
    (ann, eve) = (joined("ann"), an_engineer())
    (gorge, mill) = (add_bridge(eve, "Gorge"), add_bridge(eve, "Mill"))
    (number, elsewhere) = (
      get_permit(ann, semi(40_000), singles([gorge, mill])),
      get_permit(ann, semi(40_000), singles([gorge])),
    )
    expect standing(ann, number) == (:valid, [:normal, :normal])

    set_limits(eve, mill, tandem_limits(30, 35, 40))
    expect standing(ann, number) == (:tightened, [:normal, :alone])
    set_limits(eve, mill, tandem_limits(30, 35, 39))
    kill()
    start([])
    expect standing(ann, number) == (:suspended, [:normal, :barred])
    expect standing(ann, elsewhere) == (:valid, [:normal])

    set_limits(eve, mill, tandem_limits(40, 44, 48))
    expect standing(ann, number) == (:valid, [:normal, :normal])
  })
}

test "terms count as stricter only if they've been milder since the permit was issued" {
  play(() => {
    (ann, eve) = (joined("ann"), an_engineer())
    mill = add_bridge(eve, "Mill")
    set_limits(eve, mill, tandem_limits(30, 44, 48))
    number = get_permit(ann, semi(40_000), singles([mill]))
    expect standing(ann, number) == (:valid, [:slow])
    set_limits(eve, mill, tandem_limits(40, 44, 48))
    set_limits(eve, mill, tandem_limits(30, 44, 48))
    expect standing(ann, number) == (:tightened, [:slow])
  })
}

test "an application that races a cut is refused, or else suspended and its holder warned" {
  set_time_limit(5m)
  play(() => {
    (ann, eve) = (joined("ann"), an_engineer())
    (mill, since) = (add_bridge(eve, "Mill"), checkpoint())
    cut = Edit.of(tandem_limits(40, 44, 48), tandem_limits(10, 10, 10))

    // A simulation this long gets only a few orders, so each timing of the three calls has its own.
    (cutter, delays) = (each(0..3), [each(0ms, 1ms), each(0ms, 1ms), each(0ms, 1ms, 20ms)])
    outcomes = simulate(only: [], () => tasks.map_index(3, i => {
      wait(delays[i])
      if i != cutter {
        return get_permit(ann, semi(40_000), singles([mill])) catch e { e.message }
      }

      _ = eve.send(Server.bridges.revise(mill, cut, "Inspected"))
      Text("")
    }))

    issued = outcomes.filter(it => it != "" and not it.contains("can't cross Mill")).sorted()
    expect issued.all(number => standing(ann, number).0 == :suspended)
    wait(5s)
    expect inbox("ann", since).subjects()
      == issued.map(number => Text("Permit {number} is suspended"))
  })
}

test "a permit lasts until midnight on its last day, in the state's time zone" {
  play_in_zone("CST6", () => {
    number = get_permit(joined("ann"), semi(40_000), singles([add_bridge(an_engineer(), "Mill")]))
    wait(4 * 24h + 20h)  // It's now 11 p.m. on March 5 there, and March 6 in UTC.
    expect standing(signed_in("ann"), number).0 == :valid
    wait(1h)
    expect standing(signed_in("ann"), number).0 == :expired
  })
}

test "staff can read a permit but not surrender it, and another hauler can do neither" {
  play(() => {
    (ann, bo, eve) = (joined("ann"), joined("bo"), an_engineer())
    number = get_permit(ann, semi(40_000), singles([add_bridge(eve, "Mill")]))
    (reading, surrendering) = (Server.permits.one(number), Server.permits.surrender(number))
    expect anonymous().send(reading) fails e and e.kind is :signed_out
    expect bo.send(reading) fails e and e.kind is :not_found
    expect bo.send(surrendering) fails e and e.kind is :not_found
    for staff in [eve, signed_in("admin")] {
      expect staff.send(reading).holder == "ann"
      expect staff.send(surrendering) fails e and e.kind is :forbidden
    }

    ann.send(surrendering)
    expect standing(ann, number).0 == :surrendered
  })
}

test "only its holder confirms reading a permit's changes, and only those that they've seen" {
  play(() => {
    (ann, eve) = (joined("ann"), an_engineer())
    mill = add_bridge(eve, "Mill")
    number = get_permit(ann, semi(40_000), singles([mill]))
    ann.send(Server.permits.confirm_reading(number, Int.max_value()))
    set_limits(eve, mill, tandem_limits(30, 44, 48))
    seen = sheet_of(ann, number).changes[0].serial
    set_limits(eve, mill, tandem_limits(30, 30, 30))

    expect eve.send(Server.permits.confirm_reading(number, seen)) fails e and e.kind is :forbidden
    ann.send(Server.permits.confirm_reading(number, seen))
    ann.send(Server.permits.confirm_reading(number, 0))  // as from an older tab
    expect sheet_of(ann, number).changes.map(it => it.is_unread) == [true, false]
  })
}
