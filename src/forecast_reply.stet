// A forecast, as an applicant is shown it.
import format { Flat }
import json { Json }
import time { Date }
import ./applicant { Applicant }
import ./forecast { Forecast, Standing }
import ./trend_reply { TrendReply }
import ./waits { Wait }

pub data RemainingWait { at_least: Wait, at_most: Wait, earliest: Date, latest: Date }

pub data ForecastReply {
  waited: Wait,
  standing: Standing,
  days_behind: Int?,
  trend: Flat<TrendReply>,
  remaining: RemainingWait?,
  rentals: Int,
  rentals_outgrown: Int,
}

pub ForecastReply is Json { writes_null = true }

pub spec fn ForecastReply.has_no_date_before(self, day: Date) -> Bool {
  if @remaining is some(range) { day <= range.earliest and day <= range.latest }
}

pub fn describe(outlook: Forecast, person: Applicant, today: Date) -> ForecastReply {
  // It has the forecast's dates and no others, and counts its waits in exact days.
  claim (result.remaining is none) == (outlook.dates is none)
  claim if (result.remaining, outlook.dates) is (some(range), some(dates)) {
    range.earliest == dates.earliest
      and range.latest == dates.latest
      and today.plus_days(range.at_least.days) == some(dates.earliest)
      and today.plus_days(range.at_most.days) == some(dates.latest)
  }

  claim person.joined_on.plus_days(result.waited.days) == some(today)
  claim result.standing == outlook.standing() and result.days_behind == outlook.days_behind

  ForecastReply {
    waited: Wait.between(person.joined_on, today),
    standing: outlook.standing(),
    days_behind: outlook.days_behind,
    trend: Flat(trend_reply.describe(outlook.trend)),
    remaining: outlook.dates.map(dates => RemainingWait {
      at_least: Wait.between(today, dates.earliest),
      at_most: Wait.between(today, dates.latest),
      earliest: dates.earliest,
      latest: dates.latest,
    }),
    rentals: outlook.kept_homes.size,
    rentals_outgrown: outlook.outgrown,
  }
}
