// What a permit is for, and the application in which a hauler enters that.
import bytes { Bytes }
import calls
import time { Date }
import ./length { Length }
import ./old_trips { TripV1 }
import ./route { Leg, Stretch, max_legs }
import ./truck { AxleWeight, Spacing, Truck, max_axles }

pub type Load = Text
  where not it.is_blank() and it.char_count() <= 80, "Describe the load, in up to 80 characters."

pub type Phone = Text where it.char_count() <= 40, "Enter a phone number of up to 40 characters."

// The legs are in the order of travel. Both days are included.
pub data Trip {
  load: Load,
  truck: Truck,
  route: List<Leg>,
  first_day: Date,
  last_day: Date,
  phone: Phone?,
} where 1 <= route.size <= max_legs and first_day <= last_day

pub Trip is Bytes {
  version = 2

  fn upgrade(take old: TripV1) -> Trip { old.upgraded() }
}

// An axle behind the front one, with its distance from the one ahead of it.
pub data AxleEntry { key id: Int, spacing: Length, weight: AxleWeight }

pub data TruckEntry { front_weight: AxleWeight, others: List<AxleEntry> }

// A form can't edit the stretch inside a Leg, which is frozen.
pub type EnteredLeg = bridge(Text) | stretch(Stretch)

pub data LegEntry { key id: Int, leg: EnteredLeg }

pub fn EnteredLeg.to_leg(self) -> Leg {
  claim if self is :bridge(id) { result == :bridge(id) }
  claim if self is :stretch(entered) {
    result is :stretch(it) and (it.road, it.from, it.to) == (entered.road, entered.from, entered.to)
  }

  match self {
    :bridge(id) => :bridge(id)
    :stretch(stretch) => :stretch(Frozen.of(stretch))
  }
}

pub fn leg_entries(route: [Leg]) -> List<LegEntry> {
  claim result.map(it => it.leg.to_leg()) == route

  List.filled_by(route.size, i => {
    leg: EnteredLeg = match route[i] {
      :bridge(id) => :bridge(id)
      :stretch(it) => :stretch(Stretch { road: it.road, from: it.from, to: it.to })
    }

    LegEntry { id: i, leg }
  })
}

pub data Application {
  load: Load,
  truck: TruckEntry,
  route: List<LegEntry>,
  first_day: Date,
  last_day: Date,
  phone: Phone? = none,
}

// The truck has the axles that were entered, in the same order, and no others.
pub spec fn TruckEntry.describes(self, truck: Truck) -> Bool {
  truck.weights.size == @others.size + 1
    and truck.weights[0] == @front_weight
    and every i, axle in @others {
      truck.weights[i + 1] == axle.weight and truck.spacings[i] == axle.spacing.inches
    }
}

pub spec fn Application.describes(self, trip: Trip) -> Bool {
  trip.load == @load
    and @truck.describes(trip.truck)
    and trip.route == @route.map(it => it.leg.to_leg())
    and trip.first_day == @first_day
    and trip.last_day == @last_day
    and trip.phone == @phone
}

// What NOTES.md asks of an application's truck, route and dates.
pub spec fn Application.makes_sense(self, today: Date) -> Bool {
  2 <= @truck.others.size + 1 <= 50
    and (every axle in @truck.others { 1 <= axle.spacing.inches <= 300 * 12 })
    and legs_make_sense(@route.map(it => it.leg.to_leg()))
    and today <= @first_day <= @last_day
    and @last_day.day_number() - today.day_number() <= 365
}

pub spec fn legs_make_sense(route: [Leg]) -> Bool {
  picked = route.filter_map(leg => leg.picked_id())
  1 <= route.size <= 200 and Set.of(picked).size == picked.size
}

pub fn TruckEntry.new(truck: Truck) -> TruckEntry {
  claim result.describes(truck)

  others = List.filled_by(truck.spacings.size, i => {
    AxleEntry { id: i, spacing: Length { inches: truck.spacings[i] }, weight: truck.weights[i + 1] }
  })

  TruckEntry { front_weight: truck.weights[0], others }
}

// Fails with what to correct.
pub fn TruckEntry.to_truck(self) -> Truck {
  claim if succeeds { @describes(result) }

  if not (1 <= @others.size < max_axles) {
    fail calls.invalid("A truck has from 2 to {max_axles} axles.")
  }

  var weights: List<AxleWeight> = [@front_weight], spacings = List<Spacing>()
  for i, axle in @others {
    spacing = Spacing.of(axle.spacing.inches)
      else fail calls.invalid("Axle {i + 2} has to be from 1 in to 300 ft behind axle {i + 1}.")
    spacings.push(spacing)
    weights.push(axle.weight)
  }

  Truck { weights, spacings }
}

// Fails with what to correct. It doesn't look at the bridges.
pub fn Application.to_trip(self, today: Date) -> Trip {
  claim succeeds == @makes_sense(today)
  claim if succeeds { @describes(result) }

  route = @route.map(it => it.leg.to_leg())
  check_legs(route)
  if @first_day < today { fail calls.invalid("The first day has already passed.") }
  if @last_day < @first_day {
    fail calls.invalid("The last day can't be before the first.")
  }

  if @last_day.day_number() > today.day_number() + 365 {
    fail calls.invalid("The last day has to be within 365 days of today.")
  }

  Trip {
    load: @load,
    truck: @truck.to_truck(),
    route,
    first_day: @first_day,
    last_day: @last_day,
    phone: @phone,
  }
}

pub fn check_legs(route: [Leg]) {
  claim succeeds == legs_make_sense(route)

  if route.is_empty() { fail calls.invalid("Add the bridges that you'll cross.") }
  if route.size > max_legs {
    fail calls.invalid("A route can have up to {max_legs} legs.")
  }

  picked = route.filter_map(leg => leg.picked_id())
  if Set.of(picked).size < picked.size { fail calls.invalid("List each bridge just once.") }
}
