// Trips as earlier releases saved them, which are converted as they're read.
import bytes { Bytes }
import time { Date }
import ./route { Leg }
import ./trip { Load, Phone, Trip }
import ./truck { Truck }

pub data TripV1 {
  load: Load,
  truck: Truck,
  route: List<Text>,
  first_day: Date,
  last_day: Date,
  phone: Phone?,
} where 1 <= route.size <= 200 and first_day <= last_day

pub TripV1 is Bytes

pub fn TripV1.upgraded(self) -> Trip {
  TripV1 { load, truck, route, first_day, last_day, phone } = self
  Trip { load, truck, route: route.map(id => Leg.bridge(id)), first_day, last_day, phone }
}
