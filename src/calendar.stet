// The desk goes by the state's date, wherever a hauler is.
import time { Date }
import server/backend { ServerZone }

pub fn today(now: Moment, zone: ServerZone) -> Date { zone.to_local(now).date }
