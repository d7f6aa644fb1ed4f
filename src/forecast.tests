import random
import ./forecast_reply { ForecastReply, describe }
import ./rental { Restrictions }
import ./samples { day, days_ago, half_pace, history, stuck_run, today }

fn in_line_for(days: Int) -> Applicant { samples.applicant(days_ago(days)) }

fn days_left(person: Applicant, homes: [Rental]) -> (Int, Int)? {
  dates = try forecast(person, homes, today, today).dates
  (time.days_between(today, dates.earliest), time.days_between(today, dates.latest))
}

fn standing(person: Applicant, homes: [Rental]) -> Standing {
  forecast(person, homes, today, today).standing()
}

test "at half pace, a thousand days behind takes about two thousand days" {
  // 1,046 days at 310 in 550, and 1,091 at 240 in 550, both counted from 180 days ago.
  expect days_left(in_line_for(3_000), half_pace()) == (1_676, 2_321)
  expect standing(in_line_for(3_000), half_pace()) is :catching_up
}

type Percent = Int where 10 <= it <= 150
type DaysInLine = Int where 0 <= it <= 3_000

test "if the pace holds, the winning date passes theirs within the range" (
  speed: Percent,
  days: DaysInLine,
) {
  homes = history(ago => 3_000 + ago * speed / 100)
  (least, most) = days_left(in_line_for(days), homes) else panic("a steady pace gives dates")
  expect least <= (3_001 - days) * 100 / speed <= most
}

type Times = Int where 3 <= it <= 20
type SlowDays = Int where 365 <= it <= 730
type QuietDays = Int where 0 <= it <= 250

test "if a queue has slowed down and stays slow, the range isn't over before they'd win" (
  speed: Percent,
  times_faster_before: Times,
  slow_for: SlowDays,
  quiet: QuietDays,
  days: DaysInLine,
) {
  homes = history(ago => {
    3_000 + (min(ago, slow_for) + max(ago - slow_for, 0) * times_faster_before) * speed / 100
  })

  (wait, later) = ((3_001 - days) * 100 / speed, days_ago(-quiet))
  outlook = forecast(in_line_for(days), homes, later, later)
  if quiet >= 182 {
    expect outlook is Forecast { trend: :no_recent_rentals, dates: none, .. }
    return
  }

  expect outlook.trend is :advancing(_)
  if outlook.dates is some(dates) {
    // The longer ago it slowed, the nearer the three years' pace is to the new one. In the end
    // these few rentals can't tell them apart, since a half-year's pace is uncertain by a quarter.
    // That error builds up from the last year's rentals, and not from today.
    least = if slow_for + quiet <= 450 { wait } else { (wait + 365) * 3 / 4 - 365 }
    expect time.days_between(today, dates.latest) >= least
  } else {
    expect wait > 50 * 365
  }
}

test "waits that dropped once aren't taken to go on dropping" {
  // They fell from ten years to one, and no home has gone to anyone who waited less.
  dropped = each(240, 365, 500)
  homes = history(ago => ago + if ago < dropped { 365 } else { 3_650 })
  expect days_left(in_line_for(0), homes) is some((_, most)) and most >= 365
}

test "someone who is already ahead has no wait left" {
  expect days_left(in_line_for(5_000), half_pace()) == (0, 0)
  expect standing(in_line_for(4_091), half_pace()) is :ahead
  expect standing(in_line_for(4_090), half_pace()) is :catching_up
}

test "there's no date without enough rentals, or without an advance" {
  (behind, ahead, stuck) = (in_line_for(3_000), in_line_for(5_000), stuck_run("farsta", 4_000))
  expect days_left(behind, []) is none and standing(behind, []) is :unknown
  expect days_left(ahead, half_pace()[..9]) is none
    and standing(ahead, half_pace()[..9]) is :unknown
  expect days_left(behind, stuck) is none and standing(behind, stuck) is :not_catching_up
  expect days_left(ahead, stuck) is none and standing(ahead, stuck) is :ahead
}

test "there's no date beyond a lifetime" {
  crawl = history(ago => 4_000 + ago / 100)
  expect forecast(in_line_for(0), crawl, today, today)
    is Forecast { trend: :advancing(_), dates: none, .. }
}

test "a day is crowded by more than ten homes that are more than a fifth of their period's" {
  for (homes, let_ago, range) in [
    (10, 35, (598, 926)),
    (11, 35, (612, 946)),
    (18, 505, (580, 1_009)),
    (19, 505, (612, 946)),
  ] {
    all = samples.run("farsta", 3_400) + samples.building(homes, let_ago, 1_000)
    expect days_left(in_line_for(3_000), all) == range
  }
}

test "a crowded day alone gives no standing" {
  person = in_line_for(3_000)
  expect standing(person, samples.building(10, 30, 1_000)) is :ahead

  reply = describe(forecast(person, samples.building(11, 30, 1_000), today, today), person, today)
  expect reply.standing is :unknown and reply.trend.value.trend == "too_few_rentals"
  expect reply.days_behind is none and reply.rentals == 11
}

fn for_youth(homes: [Rental]) -> List<Rental> { samples.up_to_age(25, homes) }

const aged_20 = Applicant { ..in_line_for(700), born_on: day("2007-01-01") }
const aged_24 = Applicant { ..aged_20, born_on: day("2003-01-01") }

test "youth homes don't count for someone who'd be too old by then" {
  youth = for_youth(history(ago => 2_000 + ago))
  expect days_left(aged_20, youth) is not none and days_left(aged_24, youth) is none

  mixed = for_youth(history(ago => 3_900 + ago / 2)) + half_pace()
  expect forecast(aged_24, mixed, today, today).outgrown == 110
  expect days_left(aged_24, mixed) is some(days) and days_left(aged_24, half_pace()) == days
}

type YoungAge = Int where 24 <= it <= 40
type Lead = Int where 0 <= it <= 2_000
data YouthQueue { max_age: YoungAge?, lead: Lead, speed: Percent, is_stuck: Bool }

fn YouthQueue.homes(self) -> List<Rental> {
  homes = history(ago => 1_100 + @lead + if @is_stuck { 0 } else { ago * @speed / 100 })
  if @max_age is some(age) { samples.up_to_age(age, homes) } else { homes }
}

test "homes that give a range within their age limits are never left out" (
  queues: [YouthQueue; 3],
) {
  homes = queues.flat_map(queue => queue.homes())
  kept = forecast(aged_24, homes, today, today).kept_homes
  for age in 24..=41 {
    lasting = homes.filter(home => (home.restrictions.max_age else age) >= age)
    if forecast(aged_24, lasting, today, today) is Forecast { outgrown: 0, dates: some(_), .. } {
      expect kept.size >= lasting.size
    }
  }
}

type DaysAgo = Int where 0 <= it <= 1_094
type ManyHomes = Int where 60 <= it <= 100
data Building { homes: ManyHomes, let_ago: DaysAgo, waited: DaysAway }

test "a crowded day changes nothing in a forecast but its count" (
  queues: [YouthQueue; 2],
  building: Building,
) {
  others =
    queues.flat_map(queue => queue.homes()).filter(home => home.days_ago(today) != building.let_ago)
  crowd = samples.building(building.homes, building.let_ago, building.let_ago + building.waited)
  without = describe(forecast(aged_24, others, today, today), aged_24, today)
  expect describe(forecast(aged_24, others + crowd, today, today), aged_24, today)
    == ForecastReply { ..without, rentals: without.rentals + building.homes }
}

// /me/options and /me/forecast are proved to use the same homes, but not in the same order.
test "the order of the homes makes no difference" (queues: [YouthQueue; 3], seed: Int) {
  homes = queues.flat_map(queue => queue.homes())
  var shuffled = copy homes, rng = random.new(seed)
  rng.shuffle(edit shuffled)
  expect describe(forecast(aged_24, shuffled, today, today), aged_24, today)
    == describe(forecast(aged_24, homes, today, today), aged_24, today)
}

test "homes that they'll outgrow don't cost them the date that the lasting ones give" {
  // Without the homes for those up to 25, it's the even mix below, which gives no range.
  up_to_30 = samples.up_to_age(30, history(ago => 2_000 + ago))
  up_to_25 = for_youth(half_pace() + half_pace())
  expect pace.measure(up_to_30 + half_pace(), today).trend is :too_scattered

  all = up_to_25 + up_to_30 + half_pace()
  expect days_left(aged_24, all) is some(days) and days_left(aged_24, half_pace()) == days
  expect forecast(aged_24, all, today, today).outgrown == 330
}

test "youth homes don't make up for thin evidence among the homes that are left" {
  on_two_days = List.filled(10, 100) + List.filled(10, 600)
  long_ago = List.filled_by(91, i => 182 + 10 * i)
  lasting = samples.half_pace_on(if each(true, false) { on_two_days } else { long_ago })
  homes = for_youth(half_pace()) + lasting
  expect pace.measure(homes, today).trend is :advancing(_)
  expect forecast(aged_24, homes, today, today) is Forecast { outgrown: 110, dates: none, .. }
}

test "an even mix of two very different queues gives no date, unless an age limit parts them" {
  quick = history(ago => 2_000 + ago)
  expect forecast(aged_24, quick + half_pace(), today, today)
    is Forecast { trend: :too_scattered, dates: none, .. }
  expect forecast(aged_24, for_youth(quick) + half_pace(), today, today)
    == Forecast { ..forecast(aged_24, half_pace(), today, today), outgrown: 110 }
}

test "if no homes give a range that ends in time, it takes the first that give none" {
  // All of them together give a range that ends too late, and without the youngest they stand
  // still.
  stuck = stuck_run("farsta", 4_200)
  youth = for_youth(List.filled(9, half_pace()).flat_map(homes => homes))
  homes = youth + samples.up_to_age(30, stuck) + stuck[..9]
  expect forecast(aged_24, samples.restricted(Restrictions {}, homes), today, today).dates
    is not none
  expect forecast(aged_24, homes, today, today)
    is Forecast { trend: :not_advancing, outgrown: 990, .. }
}

type DaysAway = Int where 0 <= it <= 7_000

test "ready_on only moves the dates, unless they'd be too old for a home by then" (
  queues: [YouthQueue; 3],
  days: DaysAway,
) {
  (homes, ready_on) = (queues.flat_map(queue => queue.homes()), days_ago(-days))
  now = forecast(aged_24, homes, today, today)
  later = forecast(aged_24, homes, ready_on, today)
  if now.dates is some(dates)
      and now.kept_homes.all(home => aged_24.qualifies_for(home, ready_on)) {
    moved = Dates { earliest: max(dates.earliest, ready_on), latest: max(dates.latest, ready_on) }
    expect later == Forecast { ..now, dates: moved }
  }

  if later.dates is not none {
    expect later.kept_homes.all(home => aged_24.qualifies_for(home, ready_on))
  }
}

test "ready_on gives no range to someone who had none, but still leaves out what they outgrow" {
  crawl = history(ago => 4_000 + ago / 100)
  for homes in [[], crawl, stuck_run("farsta", 4_000)] {
    expect forecast(aged_24, homes, days_ago(-each(1, 36_500)), today)
      == forecast(aged_24, homes, today, today)
  }

  youth = for_youth(half_pace()[..9])
  now = forecast(aged_24, youth, today, today)
  expect forecast(aged_24, youth, day("2028-12-31"), today) == now
  expect forecast(aged_24, youth, day("2029-01-01"), today)
    == Forecast { ..now, kept_homes: [], outgrown: 9 }
}

test "the limits that they pass before ready_on go together, and the next one stays" {
  homes = [24, 27, 29, 30].flat_map(age => samples.up_to_age(age, history(ago => 800 + ago / 2)))
  for (ready_on, outgrown) in [("2032-12-31", 220), ("2033-01-01", 330), ("2033-12-31", 330)] {
    outlook = forecast(aged_24, homes, day(ready_on), today)
    expect outlook.outgrown == outgrown and outlook.dates?.latest == day(ready_on)
  }

  expect forecast(aged_24, homes, day("2034-01-01"), today)
    is Forecast { outgrown: 440, dates: none, .. }
}
