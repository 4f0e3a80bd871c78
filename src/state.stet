// What the server saves, and the rules that it follows. Rows are held in memory, and each change is
// synced to a log on disk before the reply is sent.
import crc
import time { Date }
import unicode
import server/members
import server/private_rows { Private }
import server/saved_state
import server/store
import ../share/bridge_label { BridgeLabel, BridgeName, BridgeNumber }
import ../share/crossing { condition_for }
import ../share/limits { Rating }
import ../share/place { Place }
import ../share/trip { Trip }
import ./finding
import ./old_rows { BridgeV1 }
import ./roles { Role }

// A form shows the message that follows each `where`.
pub type UserName = Text
  where not it.is_blank() and it.char_count() <= 100, "Enter a name of up to 100 characters."

pub type Reason = Text
  where not it.is_blank() and it.char_count() <= 300, "Give a reason, in up to 300 characters."

// One setting of a bridge's limits and its place. Serials count up across all bridges, so they put
// changes in order even if the clock is set back.
pub data Revision {
  serial: Int,
  rating: Rating,
  place: Place,
  reason: Reason,
  engineer_id: Text,
  at: Moment,
}

// Revisions go from the oldest to the current one.
pub data Bridge { number: BridgeNumber, name: BridgeName, revisions: List<Revision> }
  where revisions.size > 0

pub Bridge is store.Row {
  version = 2

  fn upgrade(take old: BridgeV1) -> Bridge { old.upgraded() }
}

pub fn Bridge.latest(self) -> read Revision { @revisions[@revisions.size - 1] }

pub fn Bridge.label(self) -> BridgeLabel {
  BridgeLabel { number: @number, name: @name, place: @latest().place }
}

// How far along its road a bridge is, in hundredths of a mile. Unknown comes before the rest.
pub type Offset = Int where -1 <= it <= 99_999

pub const unknown_offset = -1

pub fn offset_of(place: Place) -> Offset {
  if place.milepost is some(at) { Int(at.hundredths) } else { unknown_offset }
}

// Numbers the spots along a road in order, since the prover can follow a range of numbers but not
// of pairs. Two roads may share their numbers, so check the road of whatever these find.
pub fn spot_number(road_key: Str, offset: Offset) -> Int {
  Int(crc.crc32(0, road_key)) * 1_000_000 + offset
}

pub fn Bridge.spot(self) -> Int {
  spot_number(@latest().place.road.key, offset_of(@latest().place))
}

pub data BridgeIndexes {
  number: store.Index<Text>,
  road: store.Index<Text>,
  spot: store.Index<Int>,
}

pub BridgeIndexes is store.Indexes<Text, Bridge> {
  fn add_keys(edit self, _id: Text, bridge: Bridge) {
    @spot.add(bridge.spot())
    @number.add_unique(unicode.name_key(bridge.number))
    @road.add(bridge.latest().place.road.key)
  }
}

// A permit saves no terms. They're worked out from the bridges whenever it's read (terms.stet), so
// they can't go stale. The serials are those of the last revision before it was issued, and of the
// last that its holder has confirmed reading.
pub data Permit {
  trip: Trip,
  issued_at: Moment,
  issued_serial: Int,
  read_serial: Int,
  is_surrendered: Bool = false,
}

pub data PermitIndexes { holder: store.Index<Text> }

pub PermitIndexes is store.Indexes<Text, Private<Permit>> {
  fn add_keys(edit self, _number: Text, stored: Private<Permit>) { @holder.add(stored.owner) }
}

// A bridge's revision whose warnings aren't all queued yet (rechecks.stet). The permits from
// `next_number` on are still to be looked at.
pub data Recheck { bridge_id: Text, date: Date, next_number: Text = "", due: Moment }

pub Recheck is store.Row { removed = ["was", "now"] }  // The bridge's revisions have those.

pub data RecheckIndexes { due: store.Due }

pub RecheckIndexes is store.Indexes<Int, Recheck> {
  fn add_keys(edit self, _serial: Int, recheck: Recheck) { @due.add(recheck.due) }
}

pub type State {
  // By user id. Show these to others, and not email addresses.
  pub names: store.Table<Text, UserName> = store.Table(),
  pub bridges: store.Table<Text, Bridge, store.InMemory, BridgeIndexes> = store.Table(),  // by id
  // By number.
  pub permits: store.Table<Text, Private<Permit>, store.InMemory, PermitIndexes> = store.Table(),
  pub last_serial: Int = 0,
  // By the serial of the change.
  pub rechecks: store.Table<Int, Recheck, store.InMemory, RecheckIndexes> = store.Table(),
  // By the number of each permit that has an email waiting (warnings.stet): the serial of the
  // latest change that its holder has to be warned of.
  pub unsent: store.Table<Text, Int> = store.Table(),
  // The id of each bridge that was moved, by the road and the offset that it left, and the move's
  // serial.
  pub departures: store.Table<(Text, Int, Int), Text> = store.Table(),
}

pub State is store.Tables {
  departures as store.key_version(2, by: old_rows.upgrade_departure)
}

// What claims mean by a bridge's current limits. It leaves `latest` out, so that they check that
// too.
pub spec fn State.current_rating(self, id: Str) -> Rating? {
  @bridges.row(id)?.revisions.last()?.rating
}

pub spec fn State.current_place(self, id: Str) -> Place? {
  @bridges.row(id)?.revisions.last()?.place
}

// A claim can look inside any permit, since it never runs.
pub spec fn State.saved_permit(self, number: Str) -> Permit? {
  stored = try @permits.row(number)
  stored.read(private_rows.read_as(stored.owner))
}

pub const database = saved_state.Database<State>.new()

// Users sign in with an email address that they've shown is theirs. Their session is in a cookie.
pub const store_options: saved_state.Options = saved_state.Options {
  members: members.Options {
    token_transport: :cookie,
    names: :confirmed_emails,
    // So that an admin who leaves can be removed by another.
    top_role: Role.admin.rank(),
  },
}

pub State is saved_state.Stored {
  keeps_members = true
  keeps_jobs = true
  staff_role = Role.admin.rank()  // The lowest rank for an export that takes `Staff`.

  // This runs after every change, whichever mutation, job or sign-up made it. If a rule is broken,
  // nothing is saved. `stet prove` shows that no mutation breaks one that has a `proved require`.
  fn rules(before: State, after: State, edit tx: saved_state.Tx) {
    // A new table won't compile until it's listed here. Give it a rule, or write `name: _`.
    State { names, bridges, permits, last_serial, rechecks: _, unsent: _, departures: _ } = after

    only_own_name = names.all_changes(before.names, (member_id, _, _) => member_id == tx.user_id)
    tx.guard_rule(
      "only an admin can set someone else's name",
      only_own_name or tx.role >= Role.admin.rank(),
    )

    by_engineer = bridges.all_changes(before.bridges, (_, _, _) => tx.role == Role.engineer.rank())
    kept_by_engineer = tx.keeps_rule("only an engineer can add or change a bridge", by_engineer)
    proved require kept_by_engineer

    is_recorded =
      bridges.all_changes(before.bridges, (_, was, now) => keeps_record(was, now, tx.user_id))
    kept_record = tx.keeps_rule(
      "each change of limits or move stays on record, under its engineer",
      is_recorded,
    )
    proved require kept_record

    by_holder = permits.all_changes(before.permits, (_, was, now) => {
      may_change = if was is some(held) {
        held.owner == tx.user_id
      } else {
        roles.with_rank(tx.role) == :hauler
      }

      may_change and now?.owner == tx.user_id
    })

    kept_by_holder =
      tx.keeps_rule("only a hauler gets a permit, and only its holder changes it", by_holder)
    proved require kept_by_holder

    reader = private_rows.read_as(tx.user_id)
    is_crossable = permits.all_changes(before.permits, (_, was, now) => {
      was is not none or (now?.read(reader) is some(permit) and after.can_carry(permit.trip))
    })

    kept_crossable =
      tx.keeps_rule("no permit is issued over a bridge that the truck can't cross", is_crossable)
    proved require kept_crossable

    is_as_issued = permits.all_changes(before.permits, (_, was, now) => {
      was is none
        or (was?.read(reader) is some(earlier)
          and now?.read(reader) is some(later)
          and later.follows(earlier))
    })

    kept_as_issued =
      tx.keeps_rule("a permit stays as it was issued, and a surrender is final", is_as_issued)
    proved require kept_as_issued

    // Otherwise a cut could pass for one that came before a permit, or that its holder has read.
    is_in_order = before.last_serial <= last_serial
      and bridges.all_changes(before.bridges, (_, was, now) => {
        now?.revisions.size == was?.revisions.size
          or (now is some(bridge) and before.last_serial < bridge.latest().serial <= last_serial)
      })

    kept_in_order = tx.keeps_rule("a change of limits or a move gets a new serial", is_in_order)
    proved require kept_in_order

    is_dated = permits.all_changes(before.permits, (_, was, now) => {
      now?.read(reader) is some(permit)
        and (was is not none or permit.issued_serial == last_serial)
        and (permit.read_serial <= last_serial
          or was?.read(reader)?.read_serial == permit.read_serial)
    })

    kept_dated =
      tx.keeps_rule("a permit starts at the last serial, and is never read past it", is_dated)
    proved require kept_dated
  }
}

// Whether the bridge is still there with all its revisions, and any new one is this user's.
fn keeps_record(was: Bridge?, now: Bridge?, user_id: Str) -> Bool {
  bridge = now else return false
  earlier = was?.revisions else []
  earlier.size <= bridge.revisions.size
    and bridge.revisions[..earlier.size] == earlier
    and bridge.revisions[earlier.size..].all(revision => revision.engineer_id == user_id)
}

fn State.can_carry(self, trip: Trip) -> Bool {
  finding.bridges_on(self, trip.route).all(id => {
    @bridges.get(id) is some(bridge)
      and condition_for(trip.truck, bridge.latest().rating) != :barred
  })
}

fn Permit.follows(self, earlier: Permit) -> Bool {
  @trip == earlier.trip
    and @issued_at == earlier.issued_at
    and @issued_serial == earlier.issued_serial
    and (@is_surrendered or not earlier.is_surrendered)
}
