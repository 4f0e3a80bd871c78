// Finds the permits that a new bridge, a move or a change of limits has made stricter, and queues
// their warnings. It goes through them a batch at a time after the change is saved, so that they
// can't hold it up.
import time { Date }
import server/backend { Tx }
import server/jobs
import server/private_rows
import ./state { database, Recheck, State }
import ./terms { spec_condition, spec_condition_after }
import ./warnings { Warning, enqueue }

// Other changes wait for a batch.
const permits_per_batch = 200

// Runs until the server stops.
pub fn run() {
  jobs.when_due(database, db => db.rechecks.times(it => it.due), recheck_batch)
}

// The permit was open when the bridge was revised, and that revision made its crossing stricter.
spec fn was_made_stricter(db: State, number: Str, serial: Int, recheck: Recheck) -> Bool {
  db.saved_permit(number) is some(permit)
    and permit.issued_serial < serial
    and not permit.is_surrendered
    and recheck.date <= permit.trip.last_day
    and db.bridges.row(recheck.bridge_id) is some(bridge)
    and bridge.revisions.find_last_where(it => it.serial == serial) is some(i)
    and spec_condition_after(permit.trip, recheck.bridge_id, bridge.revisions[i]).is_stricter_than(
      if i == 0 {
        :normal
      } else {
        spec_condition_after(permit.trip, recheck.bridge_id, bridge.revisions[i - 1])
      }
    )
}

// The permit needs a warning, and the recheck has yet to reach it.
spec fn is_owed(db: State, number: Str, serial: Int) -> Bool {
  db.rechecks.row(serial) is some(recheck)
    and recheck.next_number <= number
    and was_made_stricter(db, number, serial, recheck)
}

// What a change to a bridge has to leave behind: a warning is owed for each open permit whose
// crossing of that bridge got stricter, and no other.
pub spec fn owes_warnings(before: State, after: State, bridge_id: Str, date: Date) -> Bool {
  every number: Text {
    is_owed(after, number, after.last_serial)
      == (after.saved_permit(number) is some(permit)
        and permit.issued_serial <= before.last_serial
        and not permit.is_surrendered
        and date <= permit.trip.last_day
        and spec_condition(after, permit, bridge_id)
          .is_stricter_than(spec_condition(before, permit, bridge_id)))
  }
}

spec fn is_queued(number: Str) -> Bool {
  any enqueue(_, _, _, warning, _) returned _ { warning.number == number }
}

fn recheck_batch(edit db: State, edit tx: Tx, serial: Int) {
  // A warning that was owed is now either queued or still owed, and no other becomes owed.
  claim every number: Text {
    if is_owed(old db, number, serial) {
      is_queued(number) != is_owed(db, number, serial)
    } else {
      not is_owed(db, number, serial)
    }
  }

  // No other permit gets a warning, and none is addressed to anyone but the permit's holder.
  claim before enqueue(_, change, holder_id, warning, warned_of) {
    is_owed(old db, warning.number, serial)
      and warned_of == serial
      and (old db).permits.row(warning.number) is some(stored)
      and holder_id == stored.owner
      and change.members.get(stored.owner)?.name == some(warning.address)
  }

  recheck = db.rechecks.get(serial) else panic("a row that's due is there")
  Batch { numbers, next } = batch_from(db, recheck.next_number)
  queue_warnings(edit db, edit tx, serial, recheck, numbers)
  if next is some(next_number) {
    db.rechecks.put(serial, Recheck { ..recheck, next_number, due: recheck.due + 1ms })
  } else {
    db.rechecks.remove(serial)
  }
}

// `next` is the number that the next batch starts with, if there is one.
data Batch { numbers: List<Text>, next: Text? }

fn batch_from(db: State, first: Text) -> Batch {
  claim if result.next is some(next) { first <= next }
  claim every number: Text {
    result.numbers.has(number)
      == (db.permits.row(number) is not none
        and first <= number
        and not (result.next is some(next) and next <= number))
  }

  ahead = db.permits.all().from(first).limit(permits_per_batch + 1).keys()
  next = ahead.get(permits_per_batch)
  Batch { numbers: db.permits.all().from(first).before(next).keys(), next }
}

fn queue_warnings(edit db: State, edit tx: Tx, serial: Int, recheck: Recheck, numbers: [Text]) {
  claim every number: Text {
    is_queued(number)
      == (numbers.has(number) and was_made_stricter(old db, number, serial, recheck))
  }

  claim identical(db, State { ..old db, unsent: db.unsent })

  bridge = db.bridges.get(recheck.bridge_id) else panic("no bridge is ever removed")
  revised = bridge.revisions.find_last_where(it => it.serial == serial)
    else panic("every revision stays on record")
  for number in numbers {
    stored = db.permits.get(number) else panic("its number has just been listed")
    permit = stored.read(private_rows.read_as(stored.owner)) else panic("its owner can read it")
    if permit.issued_serial >= serial or not terms.is_open(permit, recheck.date) { continue }
    (was, now) = terms.conditions_around(permit.trip, recheck.bridge_id, bridge, revised)
    if not now.is_stricter_than(was) { continue }

    holder =
      tx.members.get(stored.owner) else panic("an account that has been used is never removed")
    enqueue(edit db, edit tx, stored.owner, Warning { address: holder.name, number }, serial)
  }
}
