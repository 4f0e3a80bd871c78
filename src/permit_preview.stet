// What new limits would do to the open permits over a bridge. The reply stays small however many
// there are, so that drawing it can't keep an engineer from saving.
import time { Date }
import server/backend { Now, ServerZone, User }
import ../share/crossing { condition_for }
import ../share/limits { Condition, Rating }
import ../share/margins { Overload }
import ./access { HeldPermit }
import ./account
import ./bridges
import ./calendar { today }
import ./roles { Role }
import ./state { Revision, State }
import ./terms { spec_condition, spec_will_cross }

const max_listed = 50

// `overloads` has just the worst run, of the `overload_count` that would be responsible.
pub data AffectedPermit {
  key number: Text,
  load: Text,
  holder: Text,
  was: Condition,
  now: Condition,
  overloads: List<Overload>,
  overload_count: Size,
}

pub data Preview {
  suspended: Int,
  stricter: Int,
  milder: Int,
  unchanged: Int,
  worst: List<AffectedPermit>,
}

export query of_limits(
  user: User,
  now: Now,
  zone: ServerZone,
  db: State,
  id: Text,
  proposed: Rating,
) -> Preview {
  spec state_date = zone.to_local(now).date
  spec expected =
    access.numbers(db, user).map(number => spec_effect(db, number, id, proposed, state_date))
  claim succeeds == (user.role == Role.engineer.rank() and db.bridges.row(id) is not none)
  claim if succeeds {
    result.suspended == expected.count(it => it is some(:suspended))
      and result.stricter == expected.count(it => it is some(:stricter))
      and result.milder == expected.count(it => it is some(:milder))
      and result.unchanged == expected.count(it => it is some(:unchanged))
      and result.worst.size <= 50
  }

  access.check(user, :change_bridges)
  (bridge, date) = (bridges.find(db, id), today(now, zone))
  forecasts = access.numbers(db, user).map(
    number => forecast_for(access.listed(db, user, number), id, bridge.latest(), proposed, date)
  )
  effects = forecasts.map(it => it?.effect)
  prove effects == expected

  affected = forecasts
    .filter_map(it => it)
    .filter(it => it.effect != :unchanged)
    .sorted_by(it => (Int(it.effect), -Int(it.now)))
  Preview {
    suspended: effects.count(it => it is some(:suspended)),
    stricter: effects.count(it => it is some(:stricter)),
    milder: effects.count(it => it is some(:milder)),
    unchanged: effects.count(it => it is some(:unchanged)),
    worst: affected.first_items(max_listed).map(it => explain(db, user, it, proposed)),
  }
}

// From the worst to the least.
type Effect = suspended | stricter | milder | unchanged

// It goes by what's saved, and is none for a permit that has ended or doesn't cross the bridge.
spec fn spec_effect(db: State, number: Text, id: Text, proposed: Rating, date: Date) -> Effect? {
  permit = try db.saved_permit(number)
  if not spec_will_cross(db, permit, id, date) { return none }
  effect_of(spec_condition(db, permit, id), condition_for(permit.trip.truck, proposed))
}

fn effect_of(was: Condition, now: Condition) -> Effect {
  claim (result == :suspended) == (now == :barred and was != :barred)
  claim (result == :milder) == was.is_stricter_than(now)
  claim (result == :unchanged) == (was == now)

  if now == was { return :unchanged }
  if now == :barred { return :suspended }
  if now.is_stricter_than(was) { :stricter } else { :milder }
}

data Forecast { number: Text, was: Condition, now: Condition, effect: Effect }

fn forecast_for(
  held: HeldPermit,
  bridge_id: Text,
  latest: Revision,
  proposed: Rating,
  date: Date,
) -> Forecast? {
  if not terms.will_cross(held.permit, bridge_id, latest.place, date) { return none }
  truck = held.permit.trip.truck
  (was, now) = (condition_for(truck, latest.rating), condition_for(truck, proposed))
  Forecast { number: held.number, was, now, effect: effect_of(was, now) }
}

fn explain(db: State, user: User, forecast: Forecast, proposed: Rating) -> AffectedPermit {
  HeldPermit { number, holder_id, permit } = access.listed(db, user, forecast.number)
  overloads = margins.overloads(permit.trip.truck, proposed)
  AffectedPermit {
    number,
    load: permit.trip.load,
    holder: account.name_of(db, holder_id),
    was: forecast.was,
    now: forecast.now,
    overloads: overloads.first_items(1),
    overload_count: overloads.size,
  }
}
