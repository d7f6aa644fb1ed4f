// A trend, as /pace and a forecast show it.
import json { Json }
import ./pace { Advance, Trend }

// How many days the winning date moves forward in a year. At 365, waits stay as long as they are.
pub data DaysPerYear { slowest: Int, typical: Int, fastest: Int }

pub data TrendReply { trend: Text, days_per_year: DaysPerYear? }
pub TrendReply is Json { writes_null = true }

pub fn describe(trend: Trend) -> TrendReply {
  claim (result.trend == "advancing") == (trend is :advancing(_))
  claim (result.days_per_year is not none) == (trend is :advancing(_))

  days_per_year = if trend is :advancing(advance) { yearly(advance) } else { none }
  TrendReply { trend: trend.name, days_per_year }
}

fn yearly(moved: Advance) -> DaysPerYear {
  DaysPerYear {
    slowest: moved.slowest * pace.year / moved.over_days,
    typical: moved.typical * pace.year / moved.over_days,
    fastest: moved.fastest * pace.year / moved.over_days,
  }
}
