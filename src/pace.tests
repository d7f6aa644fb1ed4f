import random
import ./samples { days_ago, history, stuck_run, today }

fn trend_of(rentals: [Rental], day: Date) -> Trend { measure_all(rentals, day).trend }

test "a steady advance is measured" {
  :advancing(advance) = trend_of(samples.half_pace(), today) else panic("it's advancing")

  // Winners are 5 days apart, and the medians are uncertain by 3 and 4 places, or 35 days in all.
  expect advance == Pace { slowest: 240, typical: 275, fastest: 310, over_days: 550 }
}

test "a winning date that stands still or moves back isn't advancing" {
  expect trend_of(stuck_run("farsta", 4_000), today) is :not_advancing
  expect trend_of(history(ago => 4_000 - ago), today) is :not_advancing
}

test "earlier progress doesn't hide a standstill" {
  standstill = each(182, 270, 365, 550, 730)
  expect trend_of(history(ago => 4_000 + max(ago, standstill)), today) is :not_advancing
}

type StandstillDays = Int where 182 <= it <= 730
type QuietDays = Int where 0 <= it <= 364
type Stragglers = Int where 0 <= it <= 2

test "a standstill outlasts a quiet spell, and a rental or two after it" (
  standstill: StandstillDays,
  quiet: QuietDays,
  stragglers: Stragglers,
) {
  later = days_ago(-quiet)
  rentals = history(ago => 4_000 + max(ago, standstill))
    + List.filled(stragglers, samples.rental(days_ago(4_000 + standstill), later))
  expect trend_of(rentals, later) is not :advancing(_)
    | :too_few_days
    | :no_recent_rentals
    | :may_have_stopped
}

test "a quiet spell doesn't make a standstill of an advance" (quiet: QuietDays) {
  seen = trend_of(samples.half_pace(), days_ago(-quiet))
  expect (seen is :advancing(_)) == (quiet < 182)
  expect (seen is :no_recent_rentals) == (182 <= quiet < 275)
  expect (seen is :too_few_rentals) == (quiet >= 275)
}

test "earlier progress doesn't hide a step back among scattered winners" {
  rentals = history(ago => {
    level = if ago < 365 { 4_000 } else if ago < 730 { 3_900 } else { 6_000 }
    level + ago / 10 % 7 * 100
  })

  expect trend_of(rentals, today) is :not_advancing
}

// Returns five rentals for every day of the last three years, whose winners are spread over 400
// days around `joined_ago`.
fn busy_history(joined_ago: fn(Int) -> Int) -> List<Rental> {
  List.filled_by(5 * 1_095, i => {
    samples.rental(days_ago(joined_ago(i / 5) + i * 153 % 401 - 200), days_ago(i / 5))
  })
}

test "scattered winners don't hide a standstill" {
  // The median creeps a day forward every half-year, which is far less than its error.
  standstill = each(365, 550, 730)
  rentals = busy_history(ago => 4_000 + max(ago, standstill) + ago / 182)
  expect trend_of(rentals, today) is :not_advancing
}

test "scattered winners don't hide an advance, even one that has slowed" {
  expect trend_of(busy_history(ago => 4_000 + ago / 2), today) is :advancing(_)
  expect trend_of(busy_history(ago => 4_000 + max(ago - 365, 0) + ago / 4), today) is :advancing(_)
}

test "one slow rental in a quiet quarter isn't a standstill" {
  rentals = samples.half_pace()[10..] + [samples.rental(days_ago(9_000), today)]
  expect trend_of(rentals, today) is :advancing(_)
}

test "each period needs ten rentals" {
  (recent, earlier) = (each(0, 9, 10), each(0, 9, 10))
  var rentals = List<Rental>()
  for i in 0..recent {
    rentals.push(samples.rental(days_ago(4_000 + i), days_ago(364 - 30 * (9 - i))))
  }

  for i in 0..earlier {
    rentals.push(samples.rental(days_ago(5_000 - i), days_ago(1_094 - i)))
  }

  expect (trend_of(rentals, today) is :too_few_rentals) == (recent < 10 or earlier < 10)
  expect (trend_of(rentals, today) is :advancing(_)) == (recent == 10 and earlier == 10)
}

type HomesEachDay = Int where 1 <= it <= 12
type LatestRental = Int where 0 <= it <= 355

test "an advance takes ten days of rentals in each period, and one in the last half-year" (
  homes_each_day: HomesEachDay,
  latest: LatestRental,
) {
  // Ten days reach both ends of the earlier period, and the start of the last year.
  (recent, earlier) = (each(1, 9, 10), each(1, 9, 10))
  days = List.filled_by(recent, i => latest + (364 - latest) * i / 9)
    + List.filled_by(earlier, i => 1_094 - 81 * i)
  rentals = samples.half_pace_on(days.flat_map(ago => List.filled(homes_each_day, ago)))
  seen = trend_of(rentals, today)
  (has_rentals, has_days) =
    (min(recent, earlier) * homes_each_day >= 10, min(recent, earlier) == 10)
  expect (seen is :advancing(_)) == (has_days and latest < 182)
  expect (seen is :no_recent_rentals) == (has_days and latest >= 182)
  expect (seen is :too_few_days) == (has_rentals and not has_days)
}

test "a standstill is still one when it shows on a few days, or long ago" {
  days = if each(true, false) { [100, 600] } else { List.filled_by(91, i => 182 + 10 * i) }
  rentals = days.flat_map(ago => samples.building(10, ago, 4_000))
  expect trend_of(rentals, today) is :not_advancing
}

test "crowded days are judged once, each against all of its own period" {
  // Eleven are over a fifth of what's left without the forty, but not of the whole year's.
  (forty, eleven) = (samples.building(40, 35, 1_000), samples.building(11, 364, 1_000))
  expect without_crowded_days(samples.half_pace() + forty + eleven, today)
    == samples.half_pace() + eleven

  // Of 55 they're just a fifth, and the day before is in the other period.
  others = samples.half_pace_on(List.filled_by(44, i => i))
  expect without_crowded_days(others + eleven, today) == others + eleven
  expect without_crowded_days(others[1..] + eleven, today) == others[1..]
  expect without_crowded_days(others + samples.building(11, 365, 1_000), today) == others
}

test "old rentals are no evidence" {
  expect trend_of(samples.half_pace(), days_ago(-365)) is :too_few_rentals
}

test "a burst of rentals is too short a history" {
  burst = List.filled_by(100, i => samples.rental(days_ago(4_000 + i), days_ago(315 + i)))
  expect trend_of(burst, today) is :too_short_a_history
}

test "an advance that's lost among scattered winners isn't trusted" {
  expect trend_of(history(ago => 4_000 + ago / 10 + ago / 10 % 9 * 500), today) is :too_scattered
}

// Returns an advance that ends with two quarters of three rentals, whose medians are 100 days
// apart. Their winners all joined on one day, except that the last one joined `error` days before.
fn quarter_at_a_standstill(error: Int) -> List<Rental> {
  samples.half_pace()[20..]
    + [170, 140, 110, 70, 40].map(ago => samples.rental(days_ago(4_000), days_ago(ago)))
    + [samples.rental(days_ago(4_000 + error), days_ago(10))]
}

test "a standstill is sharp if its error is less than the days that it covers" {
  expect trend_of(quarter_at_a_standstill(99), today) is :not_advancing
  expect trend_of(quarter_at_a_standstill(100), today) is :too_scattered
}

test "a standstill stays as sharp as it was when it was last seen" {
  odd_winner = samples.rental(days_ago(9_000), today)
  expect trend_of(quarter_at_a_standstill(99) + [odd_winner], today) is :not_advancing

  // By then the last quarter is empty.
  expect trend_of(quarter_at_a_standstill(99), days_ago(-100)) is :not_advancing
  expect trend_of(quarter_at_a_standstill(100), days_ago(-100)) is :too_scattered
}

test "few queues that steadily advance are said to stand still, however scattered their winners" {
  (rentals_a_year, scatter) = (each(15, 40, 100), each(100.0, 700.0, 1_500.0))
  var rng = random.new(1), called_not_advancing = 0
  for _ in 0..500 {
    rentals = List.filled_by(3 * rentals_a_year, _ => {
      ago = rng.below(1_095)
      luck = (scatter * rng.normal()).to_int() else panic("it's a few thousand days at most")
      samples.rental(days_ago(12_000 + ago * 6 / 10 + luck), days_ago(ago))
    })

    if trend_of(rentals, today) is :not_advancing { called_not_advancing += 1 }
  }

  expect called_not_advancing < 50
}

test "one odd winner doesn't change the pace by much" {
  rentals = samples.half_pace() + [samples.rental(samples.day("1947-01-01"), today)]
  expect trend_of(rentals, today) is :advancing(advance) and 265 <= advance.typical <= 285
}
