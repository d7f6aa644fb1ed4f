// The queue's days begin at midnight in Stockholm, wherever the server is.
import time { Date }
import zone

const stockholm = zone.parse_posix("CET-1CEST,M3.5.0,M10.5.0/3") else panic("it's a TZ string")

pub fn date_at(moment: Moment) -> Date { stockholm.to_local(moment).date }

pub fn days_before(date: Date, days: Int) -> Date { Date.from_day_number(date.day_number() - days) }
