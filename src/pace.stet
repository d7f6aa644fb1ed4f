// How quickly the winning joining date moves forward.
//
// The last year's median winner is compared with that of the two years before. Medians keep an odd
// winner, such as one who sat out thirty years, from moving the result. They can't keep a whole
// building from doing so, so other modules go through `measure`, which leaves out crowded days.
part pace_proofs

import time { Date, DayNumber }
import ./calendar
import ./pace_spec {
  are_winners_of, compares_medians, days_of, describes, gives_first_reason, had_sharp_standstill_on,
  had_standstill_on, has_enough_days, has_enough_rentals, has_recent_rental, has_sharp_standstill,
  has_standstill, is_advancing, is_measure_of, is_median_winner, is_move, last_three_days,
  last_year, may_have_stopped, may_have_stopped_by, may_show_a_stop, move_between, overall_move,
  rented_in, shows_advance, shows_any_sharp_standstill, shows_any_standstill, slowed_move,
  slowest_move, uncrowded,
}
import ./rental { Rental }

pub const year = 365
const three_years = 3 * year

const min_rentals = 10      // in each of the two periods
const min_days_apart = 180  // between their median rentals
const min_days = 10         // different ones that had a rental, in each of the two periods
const recent_days = 182     // The latest rental has to be less old than this.

// A recent year, half-year or quarter is compared with the one before if each has this many.
const min_rentals_to_compare = 3

// How many of the latest rentals are looked back to, since the last months may have had none.
const rentals_looked_back_to = 3

// A day is crowded if it had more rentals than this, and more than one in `crowded_share` of its
// period's.
const max_rentals_of_a_quiet_day = 10
const crowded_share = 5

pub fn first_day_of_three_years(today: Date) -> Date {
  calendar.days_before(today, three_years - 1)
}

// The winners of some rentals. The true median joining day is probably between `low` and `high`.
pub data Winners {
  rented: DayNumber,  // the median rental's day
  low: DayNumber,
  median: DayNumber,
  high: DayNumber,
  upper_quartile: DayNumber,
} where low <= median <= high and median <= upper_quartile

pub fn Winners.of(rentals: [Rental]) -> Winners {
  require not rentals.is_empty()

  claim is_median_winner(rentals, result.median)
  claim describes(result, rentals)
  claim any home in rentals { home.rented_on.day_number() == result.rented }

  joined = rentals.map(home => home.winner_joined_on.day_number()).sorted()
  rented = rentals.map(home => home.rented_on.day_number()).sorted()
  last = rentals.size - 1
  spec median = joined[last / 2]
  proof rank_in_sorted(joined, last / 2)
  prove joined.count(day => day <= median)
    == rentals.count(home => home.winner_joined_on.day_number() <= median)
  prove joined.count(day => day < median)
    == rentals.count(home => home.winner_joined_on.day_number() < median)

  // The standard error of a median's rank is half the square root of the count.
  margin = min((rentals.size.isqrt() + 1) / 2, last / 2)
  Winners {
    rented: rented[last / 2],
    low: joined[last / 2 - margin],
    median: joined[last / 2],
    high: joined[last - last / 2 + margin],
    upper_quartile: joined[last - rentals.size / 4],
  }
}

pub type DayCount = Int where -4_000_000 <= it <= 4_000_000

// How many days the winning date moved forward while `over_days` passed.
pub data Pace { slowest: DayCount, typical: DayCount, fastest: DayCount, over_days: DayCount }
  where slowest <= typical <= fastest

fn Pace.between(earlier: Winners, later: Winners) -> Pace {
  Pace {
    slowest: later.low - earlier.high,
    typical: later.median - earlier.median,
    fastest: later.high - earlier.low,
    over_days: later.rented - earlier.rented,
  }
}

// The pace of a winning date that's moving forward even at its slowest.
pub type Advance = Pace where it.slowest > 0 and it.over_days > 0

// A reply shows the case's name.
pub type Trend =
  | too_few_rentals
  | too_short_a_history
  | not_advancing
  | too_scattered
  | too_few_days
  | no_recent_rentals
  | may_have_stopped
  | advancing(Advance)

// `recent` is the last year's winners, or none if it had too few rentals to go by.
pub data Measured { trend: Trend, recent: Winners? }

pub fn measure(rentals: [Rental], today: Date) -> Measured {
  claim is_measure_of(result, uncrowded(rentals, today), today)

  // So the theorems about `measure_all` hold of the rentals that remain.
  claim result == measure_all(without_crowded_days(rentals, today), today)

  measure_all(without_crowded_days(rentals, today), today)
}

// Takes every one of the rentals into account, even on a crowded day.
fn measure_all(rentals: [Rental], today: Date) -> Measured {
  claim is_measure_of(result, rentals, today)

  recent = period_winners(rentals, today, 0, year)
  Measured { trend: trend(rentals, recent, today), recent }
}

// The days are judged once, so leaving out one doesn't make another crowded.
fn without_crowded_days(rentals: [Rental], today: Date) -> List<Rental> {
  claim identical(result, uncrowded(rentals, today))

  var let_on = Map<Date, Int>()
  for at, home in rentals {
    invariant every day: Date {
      (let_on.get(day) else 0) == rentals[..at].count(it => it.rented_on == day)
    }

    let_on.increment(home.rented_on)
  }

  recent = rentals.count(home => 0 <= home.days_ago(today) < year)
  earlier = rentals.count(home => year <= home.days_ago(today) < three_years)
  prove recent == last_year(rentals, today).size
  prove earlier == pace_spec.two_years_before(rentals, today).size
  prove every home in rentals {
    let_on.get(home.rented_on) == some(rentals.count(it => it.rented_on == home.rented_on))
  }

  var kept = List<Rental>()
  for at, home in rentals {
    invariant identical(
      kept,
      rentals[..at].filter(it => not pace_spec.is_crowded(rentals, it.rented_on, today)),
    )

    that_day = let_on[home.rented_on]
    in_period = if home.days_ago(today) < year { recent } else { earlier }
    if that_day <= max_rentals_of_a_quiet_day or that_day * crowded_share <= in_period {
      kept.push(home)
    }
  }

  kept
}

// `recent` is the last year's winners.
fn trend(rentals: [Rental], recent: Winners?, today: Date) -> Trend {
  proved require are_winners_of(recent, last_year(rentals, today))

  // There's an advance exactly when the rentals show one, and its figures are theirs.
  claim (result is :advancing(_)) == is_advancing(rentals, today)
  claim if result is :advancing(advance) { shows_advance(rentals, today, advance) }
  claim gives_first_reason(result, rentals, today)

  overall = three_year_pace(rentals, recent, today) else return :too_few_rentals
  if overall.over_days < min_days_apart { return :too_short_a_history }

  found = standstills(rentals, today, overall)
  if found.any(it => it.is_sharp()) { return :not_advancing }

  // A standstill that isn't sharp may be chance, but so may the advance.
  if not found.is_empty() or overall.slowest <= 0 { return :too_scattered }
  if not is_on_enough_days(rentals, today) { return :too_few_days }
  if not has_let_lately(rentals, today) { return :no_recent_rentals }

  slowest = slowest_lately(rentals, today, overall) else return :may_have_stopped
  :advancing(Pace { ..overall, slowest })
}

// Compares the last year's winners with those of the two years before. Returns none if either
// period had too few rentals.
fn three_year_pace(rentals: [Rental], recent: Winners?, today: Date) -> Pace? {
  proved require are_winners_of(recent, last_year(rentals, today))

  claim (result is none) == not has_enough_rentals(rentals, today)
  claim if result is some(pace) {
    is_move(pace, overall_move(rentals, today)) and compares_medians(pace, rentals, today)
  }

  later = try recent
  Pace.between(try period_winners(rentals, today, year, three_years), later)
}

// Returns none if the period had too few rentals to go by.
fn period_winners(rentals: [Rental], today: Date, least: Int, limit: Int) -> Winners? {
  claim are_winners_of(result, rented_in(rentals, today, least, limit))

  period = rented_days_ago(rentals, today, least, limit)
  if period.size < min_rentals { none } else { Winners.of(period) }
}

// Returns the comparisons that show a standstill today, and unless one of those is sharp, the ones
// that did on the days of the latest rentals.
fn standstills(rentals: [Rental], today: Date, overall: Pace) -> List<Pace> {
  proved require is_move(overall, overall_move(rentals, today))

  claim (not result.is_empty()) == has_standstill(rentals, today)
  claim result.any(it => it.is_sharp()) == has_sharp_standstill(rentals, today)

  found = standstills_up_to(rentals, today, overall)
  if found.any(it => it.is_sharp()) { return found }

  in_three_years = rented_days_ago(rentals, today, 0, three_years)
  found + earlier_standstills(in_three_years, latest_days(rentals, today), today)
}

// Returns the comparisons up to `today` that show a standstill. Progress that was made two years
// ago mustn't hide one since then. Part of a year has few rentals, so there the standstill has to
// show even at the fastest pace, or stand out from the `overall` one.
fn standstills_up_to(rentals: [Rental], today: Date, overall: Pace) -> List<Pace> {
  claim if is_move(overall, overall_move(rentals, today)) {
    (not result.is_empty()) == shows_any_standstill(rentals, today)
      and result.any(it => it.is_sharp()) == shows_any_sharp_standstill(rentals, today)
  }

  var found = List<Pace>()
  if overall.typical <= 0 { found.push(overall) }
  if latest_pace(rentals, today, year) is some(yearly) {
    if yearly.typical <= 0 or yearly.has_petered_out(overall) { found.push(yearly) }
  }

  if latest_pace(rentals, today, year / 2) is some(half) {
    if half.fastest <= 0 or half.has_petered_out(overall) { found.push(half) }
  }

  if latest_pace(rentals, today, year / 4) is some(quarter) {
    if quarter.fastest <= 0 { found.push(quarter) }
  }

  found
}

// When rentals stop coming, the periods that showed a standstill run empty. So one that showed on
// the day of a rental stands until three more have come.
fn earlier_standstills(rentals: [Rental], days: [Date], today: Date) -> List<Pace> {
  require days.size <= rentals_looked_back_to

  claim (not result.is_empty())
    == any day in days { day < today and had_standstill_on(rentals, day) }
  claim result.any(it => it.is_sharp())
    == any day in days { day < today and had_sharp_standstill_on(rentals, day) }

  var found = List<Pace>()
  for at, day in days {
    invariant (not found.is_empty())
      == any it in days[..at] { it < today and had_standstill_on(rentals, it) }
    invariant found.any(it => it.is_sharp())
      == any it in days[..at] { it < today and had_sharp_standstill_on(rentals, it) }

    if day < today and not days[..at].has(day) { found.append(standstills_on(rentals, day)) }
  }

  found
}

// Finds none unless there were enough rentals by that day, over a long enough time.
fn standstills_on(rentals: [Rental], day: Date) -> List<Pace> {
  claim (not result.is_empty()) == had_standstill_on(rentals, day)
  claim result.any(it => it.is_sharp()) == had_sharp_standstill_on(rentals, day)

  overall = three_year_pace(rentals, period_winners(rentals, day, 0, year), day) else return []
  if overall.over_days < min_days_apart { [] } else { standstills_up_to(rentals, day, overall) }
}

// Returns the days of the three years' last three rentals, in order.
fn latest_days(rentals: [Rental], today: Date) -> List<Date> {
  spec in_three_years = rented_in(rentals, today, 0, 1_095)
  claim result == last_three_days(in_three_years)
  claim result.size == min(in_three_years.size, 3)

  var days = rentals.map(home => home.rented_on)
  days.retain(day => 0 <= time.days_between(day, today) < three_years)
  prove identical(days, in_three_years.map(home => home.rented_on))
  days.sort_by_int(day => day.day_number())
  prove days.is_sorted()
  prove days == in_three_years.map(home => home.rented_on).sorted()
  days.last_items(rentals_looked_back_to)
}

fn is_on_enough_days(rentals: [Rental], today: Date) -> Bool {
  claim result == has_enough_days(rentals, today)

  days_with_rentals(rentals, today, 0, year) >= min_days
    and days_with_rentals(rentals, today, year, three_years) >= min_days
}

// A building that's let in a day has many rentals, but only shows the winning date on that day.
fn days_with_rentals(rentals: [Rental], today: Date, least: Int, limit: Int) -> Size {
  claim result == days_of(rented_in(rentals, today, least, limit)).size()

  var days = Set<Date>()
  for at, home in rentals {
    invariant every day: Date {
      days.has(day)
        == any it in rentals[..at] { it.rented_on == day and least <= it.days_ago(today) < limit }
    }

    if least <= home.days_ago(today) < limit { days.add(home.rented_on) }
  }

  proof counts_each_day_once(days.keys(), rented_in(rentals, today, least, limit))
  days.size
}

pub fn has_let_lately(rentals: [Rental], today: Date) -> Bool {
  claim result == has_recent_rental(rentals, today)

  rentals.any(home => 0 <= home.days_ago(today) < recent_days)
}

// A queue that has slowed down may stay slow, however quick it was before. Returns the slowest of
// `overall` and of the periods up to the third-latest rental that moved clearly slower, as a move
// in its `over_days`. Returns none if one of those may not have moved at all.
fn slowest_lately(rentals: [Rental], today: Date, overall: Pace) -> DayCount? {
  require overall.slowest > 0, overall.over_days > 0
  proved require has_recent_rental(rentals, today)

  spec last_seen = pace_spec.third_latest_day(rentals, today)
  claim (result is none)
    == may_have_stopped_by(rentals, last_seen, overall.slowest, overall.over_days)
  claim if result is some(slowest) {
    0 < slowest <= overall.slowest
      and slowest == slowest_move(rentals, last_seen, overall.slowest, overall.over_days)
  }

  day = latest_days(rentals, today)[0]
  yearly = try slowest_in(rentals, day, year, overall)
  half = try slowest_in(rentals, day, year / 2, overall)
  quarter = try slowest_in(rentals, day, year / 4, overall)
  min(yearly, min(half, quarter))
}

fn slowest_in(rentals: [Rental], day: Date, days: DayCount, overall: Pace) -> DayCount? {
  require overall.slowest > 0, overall.over_days > 0

  claim (result is none) == may_show_a_stop(rentals, day, days, overall.slowest, overall.over_days)
  claim if result is some(slowest) {
    0 < slowest <= overall.slowest
      and slowest == slowed_move(rentals, day, days, overall.slowest, overall.over_days)
  }

  lately = latest_pace(rentals, day, days) else return overall.slowest
  if not lately.is_clearly_slower(overall) { return overall.slowest }
  if lately.slowest <= 0 { return none }

  // It's rounded down, but it did move.
  max(lately.slowest * overall.over_days / lately.over_days, 1)
}

// A comparison whose error is as long as the time that it covers can't tell a standstill from a
// winning date that keeps up with the calendar.
fn Pace.is_sharp(self) -> Bool { @fastest - @slowest < @over_days }

// Among scattered winners, a median that stands still seems to move a little, as often forward as
// back. So this looks for a move that's within its error, and is clearly slower than `overall`.
fn Pace.has_petered_out(self, overall: Pace) -> Bool {
  @slowest <= 0 and @is_clearly_slower(overall)
}

fn Pace.is_clearly_slower(self, other: Pace) -> Bool {
  @fastest * other.over_days < other.slowest * @over_days
}

// Compares the last `days` with as many before them. Returns none if either had too few rentals.
fn latest_pace(rentals: [Rental], today: Date, days: DayCount) -> Pace? {
  spec before = rented_in(rentals, today, days, 2 * days)
  spec lately = rented_in(rentals, today, 0, days)
  claim (result is none) == (before.size < 3 or lately.size < 3)
  claim if result is some(measured) { is_move(measured, move_between(before, lately)) }

  later = rented_days_ago(rentals, today, 0, days)
  earlier = rented_days_ago(rentals, today, days, 2 * days)
  if min(later.size, earlier.size) < min_rentals_to_compare { return none }
  Pace.between(Winners.of(earlier), Winners.of(later))
}

fn rented_days_ago(rentals: [Rental], today: Date, least: Int, limit: Int) -> List<Rental> {
  claim result == rented_in(rentals, today, least, limit)

  rentals.filter(home => least <= home.days_ago(today) < limit)
}
