// What some rentals show about the winning date, for claims. It shares no code with pace.stet, and
// has its own copy of each number, so that a slip there can't change both.
import time { Date }
import ./pace { Advance, Measured, Trend, Winners }
import ./rental { Rental }

pub spec fn rented_in(rentals: [Rental], today: Date, least: Int, limit: Int) -> [Rental] {
  rentals.filter(home => least <= today.day_number() - home.rented_on.day_number() < limit)
}

pub spec fn last_year(rentals: [Rental], today: Date) -> [Rental] {
  rented_in(rentals, today, 0, 365)
}

pub spec fn two_years_before(rentals: [Rental], today: Date) -> [Rental] {
  rented_in(rentals, today, 365, 1_095)
}

// All but the rentals of each day that had over ten, and over a fifth of its period's.
pub spec fn uncrowded(rentals: [Rental], today: Date) -> [Rental] {
  opaque

  claim result.size <= rentals.size and every home in result { rentals.has(home) }

  rentals.filter(home => not is_crowded(rentals, home.rented_on, today))
}

pub spec fn is_crowded(rentals: [Rental], day: Date, today: Date) -> Bool {
  is_recent = today.day_number() - day.day_number() < 365
  period = if is_recent { last_year(rentals, today) } else { two_years_before(rentals, today) }
  that_day = rentals.count(home => home.rented_on == day)
  that_day > 10 and 5 * that_day > period.size
}

pub spec fn is_median_winner(rentals: [Rental], day: Int) -> Bool {
  2 * rentals.count(home => home.winner_joined_on.day_number() <= day) >= rentals.size
    and 2 * rentals.count(home => home.winner_joined_on.day_number() < day) < rentals.size
}

// The day on which a winner joined, where the one who joined first has rank 0.
pub spec fn joined(rentals: [Rental], rank: Int) -> Int {
  rentals.map(home => home.winner_joined_on.day_number()).sorted().get(rank) else 0
}

pub spec fn median_rental(rentals: [Rental]) -> Int {
  rentals.map(home => home.rented_on.day_number()).sorted().get((rentals.size - 1) / 2) else 0
}

pub spec fn median(rentals: [Rental]) -> Int { joined(rentals, (rentals.size - 1) / 2) }

pub spec fn upper_quartile(rentals: [Rental]) -> Int {
  joined(rentals, rentals.size - 1 - rentals.size / 4)
}

// The winners who are a standard error below and above the middle.
pub spec fn low(rentals: [Rental]) -> Int { joined(rentals, outside_error(rentals.size)) }

pub spec fn high(rentals: [Rental]) -> Int {
  joined(rentals, rentals.size - 1 - outside_error(rentals.size))
}

// How many of the winners are beyond the median's standard error, on each side.
spec fn outside_error(count: Int) -> Int { max((count - 1) / 2 - (count.isqrt() + 1) / 2, 0) }

pub spec fn describes(winners: Winners, rentals: [Rental]) -> Bool {
  winners.rented == median_rental(rentals)
    and winners.low == low(rentals)
    and winners.median == median(rentals)
    and winners.high == high(rentals)
    and winners.upper_quartile == upper_quartile(rentals)
}

pub spec data Move { slowest: Int, typical: Int, fastest: Int, over_days: Int }

pub spec fn move_between(earlier: [Rental], later: [Rental]) -> Move {
  Move {
    slowest: low(later) - high(earlier),
    typical: median(later) - median(earlier),
    fastest: high(later) - low(earlier),
    over_days: median_rental(later) - median_rental(earlier),
  }
}

pub spec fn is_move(measured: pace.Pace, moved: Move) -> Bool {
  measured.slowest == moved.slowest
    and measured.typical == moved.typical
    and measured.fastest == moved.fastest
    and measured.over_days == moved.over_days
}

pub spec fn overall_move(rentals: [Rental], today: Date) -> Move {
  move_between(two_years_before(rentals, today), last_year(rentals, today))
}

pub spec fn has_enough_rentals(rentals: [Rental], today: Date) -> Bool {
  last_year(rentals, today).size >= 10 and two_years_before(rentals, today).size >= 10
}

pub spec fn has_enough_days(rentals: [Rental], today: Date) -> Bool {
  days_of(last_year(rentals, today)).size() >= 10
    and days_of(two_years_before(rentals, today)).size() >= 10
}

pub spec fn days_of(rentals: [Rental]) -> SpecSet<Date> {
  SpecSet.of(rentals.map(home => home.rented_on))
}

pub spec fn has_recent_rental(rentals: [Rental], today: Date) -> Bool {
  any home in rentals { 0 <= today.day_number() - home.rented_on.day_number() < 182 }
}

// Whether the last `days` show a standstill against as many before them.
spec fn shows_standstill(rentals: [Rental], today: Date, days: Int) -> Bool {
  (earlier, later) = (rented_in(rentals, today, days, 2 * days), rented_in(rentals, today, 0, days))
  (lately, overall) = (move_between(earlier, later), overall_move(rentals, today))
  is_slower = lately.fastest * overall.over_days < overall.slowest * lately.over_days
  earlier.size >= 3
    and later.size >= 3
    and (lately.fastest <= 0
      or (days >= 182 and lately.slowest <= 0 and is_slower)
      or (days >= 365 and lately.typical <= 0))
}

pub spec fn shows_any_standstill(rentals: [Rental], today: Date) -> Bool {
  overall_move(rentals, today).typical <= 0
    or shows_standstill(rentals, today, 365)
    or shows_standstill(rentals, today, 182)
    or shows_standstill(rentals, today, 91)
}

pub spec fn had_standstill_on(rentals: [Rental], day: Date) -> Bool {
  has_enough_rentals(rentals, day)
    and overall_move(rentals, day).over_days >= 180
    and shows_any_standstill(rentals, day)
}

pub spec fn last_three_days(rentals: [Rental]) -> [Date] {
  rentals.map(home => home.rented_on).sorted()[max(rentals.size - 3, 0)..]
}

pub spec fn had_standstill_when_last_seen(rentals: [Rental], today: Date) -> Bool {
  in_three_years = rented_in(rentals, today, 0, 1_095)
  any day in last_three_days(in_three_years) {
    day < today and had_standstill_on(in_three_years, day)
  }
}

pub spec fn has_standstill(rentals: [Rental], today: Date) -> Bool {
  shows_any_standstill(rentals, today) or had_standstill_when_last_seen(rentals, today)
}

spec fn is_sharp(moved: Move) -> Bool { moved.fastest - moved.slowest < moved.over_days }

spec fn shows_sharp_standstill(rentals: [Rental], today: Date, days: Int) -> Bool {
  (earlier, later) = (rented_in(rentals, today, days, 2 * days), rented_in(rentals, today, 0, days))
  shows_standstill(rentals, today, days) and is_sharp(move_between(earlier, later))
}

pub spec fn shows_any_sharp_standstill(rentals: [Rental], today: Date) -> Bool {
  overall = overall_move(rentals, today)
  (overall.typical <= 0 and is_sharp(overall))
    or shows_sharp_standstill(rentals, today, 365)
    or shows_sharp_standstill(rentals, today, 182)
    or shows_sharp_standstill(rentals, today, 91)
}

pub spec fn had_sharp_standstill_on(rentals: [Rental], day: Date) -> Bool {
  had_standstill_on(rentals, day) and shows_any_sharp_standstill(rentals, day)
}

// What has to be true of the rentals before anyone is told that they aren't catching up.
pub spec fn has_sharp_standstill(rentals: [Rental], today: Date) -> Bool {
  in_three_years = rented_in(rentals, today, 0, 1_095)
  shows_any_sharp_standstill(rentals, today) or any day in last_three_days(in_three_years) {
    day < today and had_sharp_standstill_on(in_three_years, day)
  }
}

// All that has to be true of the rentals before a date is predicted from them.
pub spec fn is_advancing(rentals: [Rental], today: Date) -> Bool {
  seems_to_advance(rentals, today)
    and has_enough_days(rentals, today)
    and has_recent_rental(rentals, today)
    and not may_have_stopped(rentals, today)
}

pub spec fn seems_to_advance(rentals: [Rental], today: Date) -> Bool {
  has_enough_rentals(rentals, today)
    and overall_move(rentals, today).over_days >= 180
    and not has_standstill(rentals, today)
    and overall_move(rentals, today).slowest > 0
}

// Whether the `days` up to `day` may not have moved forward, and were clearly slower than a move of
// `slowest` days in `over_days`.
pub spec fn may_show_a_stop(
  rentals: [Rental],
  day: Date,
  days: Int,
  slowest: Int,
  over_days: Int,
) -> Bool {
  (earlier, later) = (rented_in(rentals, day, days, 2 * days), rented_in(rentals, day, 0, days))
  lately = move_between(earlier, later)
  earlier.size >= 3
    and later.size >= 3
    and lately.slowest <= 0
    and lately.fastest * over_days < slowest * lately.over_days
}

pub spec fn may_have_stopped_by(
  rentals: [Rental],
  day: Date,
  slowest: Int,
  over_days: Int,
) -> Bool {
  opaque

  may_show_a_stop(rentals, day, 365, slowest, over_days)
    or may_show_a_stop(rentals, day, 182, slowest, over_days)
    or may_show_a_stop(rentals, day, 91, slowest, over_days)
}

pub spec fn may_have_stopped(rentals: [Rental], today: Date) -> Bool {
  overall = overall_move(rentals, today)
  may_have_stopped_by(rentals, third_latest_day(rentals, today), overall.slowest, overall.over_days)
}

pub spec fn third_latest_day(rentals: [Rental], today: Date) -> Date {
  last_three_days(rented_in(rentals, today, 0, 1_095)).first() else today
}

// A move of `slowest` days in `over_days`, unless the `days` up to `day` moved forward, but clearly
// slower. Then it's what their own slowest pace would come to in that time.
pub spec fn slowed_move(
  rentals: [Rental],
  day: Date,
  days: Int,
  slowest: Int,
  over_days: Int,
) -> Int {
  (earlier, later) = (rented_in(rentals, day, days, 2 * days), rented_in(rentals, day, 0, days))
  lately = move_between(earlier, later)
  has_slowed = earlier.size >= 3
    and later.size >= 3
    and lately.over_days > 0
    and lately.slowest > 0
    and lately.fastest * over_days < slowest * lately.over_days
  if has_slowed { max(lately.slowest * over_days / lately.over_days, 1) } else { slowest }
}

pub spec fn slowest_move(rentals: [Rental], day: Date, slowest: Int, over_days: Int) -> Int {
  opaque

  min(
    slowed_move(rentals, day, 365, slowest, over_days),
    min(
      slowed_move(rentals, day, 182, slowest, over_days),
      slowed_move(rentals, day, 91, slowest, over_days),
    ),
  )
}

// The three years' move, but no quicker at its slowest than a recent period that clearly slowed.
pub spec fn forecast_move(rentals: [Rental], today: Date) -> Move {
  overall = overall_move(rentals, today)
  day = third_latest_day(rentals, today)
  Move { ..overall, slowest: slowest_move(rentals, day, overall.slowest, overall.over_days) }
}

// The rentals are advancing, and every figure of `advance` is theirs.
pub spec fn shows_advance(rentals: [Rental], today: Date, advance: Advance) -> Bool {
  is_advancing(rentals, today)
    and is_move(advance, forecast_move(rentals, today))
    and compares_medians(advance, rentals, today)
}

// Whether a trend that gives no date has the first reason that applies. What's left is
// `too_scattered`.
pub spec fn gives_first_reason(trend: Trend, rentals: [Rental], today: Date) -> Bool {
  has_rentals = has_enough_rentals(rentals, today)
  is_short = overall_move(rentals, today).over_days < 180
  seems_to = seems_to_advance(rentals, today)
  has_days = has_enough_days(rentals, today)
  is_recent = has_recent_rental(rentals, today)
  (trend is :too_few_rentals) == not has_rentals
    and (trend is :too_short_a_history) == (has_rentals and is_short)
    and (trend is :not_advancing)
      == (has_rentals and not is_short and has_sharp_standstill(rentals, today))
    and (trend is :too_few_days) == (seems_to and not has_days)
    and (trend is :no_recent_rentals) == (seems_to and has_days and not is_recent)
    and (trend is :may_have_stopped)
      == (seems_to and has_days and is_recent and may_have_stopped(rentals, today))
}

// What other modules rely on of a trend, and of the last year's winners.
pub spec fn is_measure_of(measured: Measured, rentals: [Rental], today: Date) -> Bool {
  (measured.trend is :advancing(_)) == is_advancing(rentals, today)
    and (if measured.trend is :advancing(advance) { shows_advance(rentals, today, advance) })
    and (if measured.trend is :not_advancing { has_sharp_standstill(rentals, today) })
    and are_winners_of(measured.recent, last_year(rentals, today))
}

// A period has winners to go by exactly when it has ten rentals.
pub spec fn are_winners_of(found: Winners?, period: [Rental]) -> Bool {
  winners = found else return period.size < 10
  period.size >= 10
    and describes(winners, period)
    and is_median_winner(period, winners.median)
    and any home in period { home.rented_on.day_number() == winners.rented }
}

// Whether the typical move leads from the earlier period's median winner to the last year's.
pub spec fn compares_medians(measured: pace.Pace, rentals: [Rental], today: Date) -> Bool {
  (earlier, recent) = (two_years_before(rentals, today), last_year(rentals, today))
  median_rental(recent) <= today.day_number()
    and is_median_winner(recent, median(recent))
    and is_median_winner(earlier, median(recent) - measured.typical)
}
