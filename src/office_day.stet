// The date at the office, which decides whether an errand's date has passed. TZ sets its zone.
import time { Date }
import server/backend { ServerZone }

pub fn today(zone: ServerZone, now: Moment) -> Date { zone.to_local(now).date }
