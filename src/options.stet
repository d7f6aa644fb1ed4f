// Where an applicant could get a home soonest. Each district and kind is taken as its own queue.
part options_proofs

import format { Flat }
import json { Json }
import time { Date }
import ./applicant { Applicant, meets }
import ./chances { beats_winner, could_have_won }
import ./district { District }
import ./forecast
import ./forecast_reply { ForecastReply, RemainingWait, describe }
import ./kind { Kind }
import ./options_spec {
  closes_after, ends_sooner, ends_while_open, homes_in, is_in, is_in_order, saves, sums_up,
}
import ./pace
import ./pace_spec { last_year }
import ./rental { Rental }

pub data Queue { district: District, kind: Kind }

fn Queue.of(home: Rental) -> Queue {
  Queue { district: home.district, kind: Kind.of(home.restrictions) }
}

pub data LastYear { rentals: Int, could_have_won: Int }

fn LastYear.of(homes: [Rental], person: Applicant, today: Date) -> LastYear {
  claim result.rentals == last_year(homes, today).size
  claim result.could_have_won == last_year(homes, today).count(home => beats_winner(person, home))

  recent = homes.filter(home => 0 <= home.days_ago(today) < pace.year)
  prove identical(recent, last_year(homes, today))
  LastYear {
    rentals: recent.size,
    could_have_won: recent.count(home => could_have_won(person, home)),
  }
}

pub type Chance = unknown | unlikely | possible | likely

pub data Row {
  district: District,
  kind: Kind,
  forecast: ForecastReply,
  last_year: LastYear,
  open_until: Date?,
  chance: Chance?,               // of a home by the day that they asked about, if they did
  has_let_lately: Bool = false,  // It only decides `elsewhere`, and isn't shown.
}

pub Row is Json {
  writes_null = true
  skip has_let_lately
}

// Returns a row for each queue that has any of `homes`, with the most promising first.
pub fn ranked_rows(
  person: Applicant,
  homes: [Rental],
  ready_on: Date,
  by: Date?,
  today: Date,
) -> List<Row> {
  // Each home is in exactly one row, and each row shows just its own homes.
  claim every home in homes { result.count(row => is_in(row, home)) == 1 }
  claim every row in result {
    own = homes_in(row, homes)
    own.size > 0
      and identical(
        row.forecast,
        describe(forecast.forecast(person, own, ready_on, today), person, today),
      )
      and sums_up(row, own, person, by, today)
  }

  claim is_in_order(result)

  // Nobody is given hope, or has it taken away, by a queue that has no range.
  claim every row in result {
    if row.forecast.remaining is none { row.chance is none or row.chance is some(:unknown) }
  }

  // Nobody is shown a date before they can move, or after the queue has closed to them.
  claim every row in result {
    row.forecast.has_no_date_before(ready_on) and ends_while_open(row)
  }

  in_order(row_for_each_queue(person, homes, ready_on, by, today))
}

fn row_for_each_queue(
  person: Applicant,
  homes: [Rental],
  ready_on: Date,
  by: Date?,
  today: Date,
) -> List<Row> {
  claim every home in homes { result.count(row => is_in(row, home)) == 1 }
  claim every row in result {
    own = homes_in(row, homes)
    own.size > 0
      and identical(
        row.forecast,
        describe(forecast.forecast(person, own, ready_on, today), person, today),
      )
      and sums_up(row, own, person, by, today)
  }

  claim every row in result {
    row.forecast.has_no_date_before(ready_on) and ends_while_open(row)
  }

  queues = homes.group_by(home => Queue.of(home))
  prove every queue, group in queues {
    identical(group, homes.filter(home => Queue.of(home) == queue))
  }

  rows = queues.map((queue, group) => row_for(queue, group, person, ready_on, by, today))
  prove every i in 0..rows.size { rows[i].queue() == queues.keys()[i] }
  prove every home in homes {
    any row in rows { is_in(row, home) }
  }

  prove every i in 0..rows.size {
    every j in 0..i { rows[i].queue() != rows[j].queue() }
  }

  prove every row in rows {
    identical(homes_in(row, homes), homes.filter(home => Queue.of(home) == row.queue()))
  }

  prove every row in rows {
    queues.has(row.queue()) and identical(queues[row.queue()], homes_in(row, homes))
  }

  prove every row in rows {
    homes_in(row, homes).size > 0
      and identical(row, row_for(row.queue(), homes_in(row, homes), person, ready_on, by, today))
  }

  rows
}

fn in_order(take rows: List<Row>) -> List<Row> {
  proved require every row in rows {
    if row.forecast.standing is :ahead { row.forecast.days_behind is not none }
  }

  claim is_permutation(result, old rows) and is_in_order(result)

  rows.sort_by(row => (row.rank(), row.district, row.kind.name))
  rows
}

spec fn Row.queue(self) -> Queue { Queue { district: @district, kind: @kind } }

fn row_for(
  queue: Queue,
  homes: [Rental],
  person: Applicant,
  ready_on: Date,
  by: Date?,
  today: Date,
) -> Row {
  require not homes.is_empty()

  claim result.district == queue.district and result.kind == queue.kind
  claim identical(
    result.forecast,
    describe(forecast.forecast(person, homes, ready_on, today), person, today),
  )
  claim sums_up(result, homes, person, by, today)
  claim result.forecast.has_no_date_before(ready_on) and ends_while_open(result)

  predicted = forecast.forecast(person, homes, ready_on, today)
  prove if predicted.dates is some(dates) {
    predicted.kept_homes.size > 0
      and homes.has(predicted.kept_homes[0])
      and meets(person, predicted.kept_homes[0].restrictions, dates.latest)
  }

  outlook = describe(predicted, person, today)
  Row {
    district: queue.district,
    kind: queue.kind,
    last_year: LastYear.of(homes, person, today),
    open_until: open_until(person, homes),
    chance: by.map(day => chance_by(day, outlook.remaining)),
    has_let_lately: pace.has_let_lately(homes, today),
    forecast: outlook,
  }
}

fn chance_by(day: Date, remaining: RemainingWait?) -> Chance {
  range = remaining else return :unknown
  if range.latest <= day { :likely } else if range.earliest > day { :unlikely } else { :possible }
}

// Returns the last day on which they're young enough for one of the homes, or none if they always
// will be.
fn open_until(person: Applicant, homes: [Rental]) -> Date? {
  require not homes.is_empty()

  claim closes_after(result, person, homes)

  limits = homes.filter_map(home => home.restrictions.max_age)
  if limits.size < homes.size { return none }
  person.last_day_at_age(try limits.max())
}

// Returns a row's group, and its place in that group. The lowest comes first.
fn Row.rank(self) -> (Int, Int) {
  match (@forecast.days_behind, @forecast.remaining) {
    (some(days), _) if @forecast.standing is :ahead => (1, days)
    (_, some(range)) => (2, range.latest.day_number())
    (some(days), none) => (3, days)
    (none, none) => (4, 0)
  }
}

pub data Alternative { row: Flat<Row>, days_saved: Int? }
pub Alternative is Json { writes_null = true }

const max_alternatives = 3

// Returns the first of `others` whose ranges end before all of those in their `own` rows.
pub fn elsewhere(own: [Row], others: [Row]) -> List<Alternative> {
  claim if any row in own { row.forecast.standing is :ahead and row.has_let_lately } {
    result.is_empty()
  } else {
    expected = others.filter(row => ends_sooner(row, own))
    identical(result.map(it => it.row.value), expected[..min(expected.size, 3)])
  }

  claim every it in result {
    others.has(it.row.value) and saves(it.row.value, it.days_saved, own)
  }

  // Nobody is sent to a queue that has no range, or that wouldn't save them a day.
  claim every it in result {
    it.row.value.forecast.remaining is not none and (if it.days_saved is some(days) { days >= 1 })
  }

  // Leading a queue that lets nothing mustn't hide the ones that do.
  if own.any(row => row.forecast.standing is :ahead and row.has_let_lately) { return [] }

  own_end = own.filter_map(row => row.end()).min()
  sooner = others.filter(row => row.end() is some(end) and (own_end is not some(day) or end < day))
  sooner.first_items(max_alternatives).map(row => {
    Alternative { row: Flat(row), days_saved: row.days_sooner_than(own_end) }
  })
}

fn Row.end(self) -> Date? { @forecast.remaining?.latest }

fn Row.days_sooner_than(self, day: Date?) -> Int? { time.days_between(try @end(), try day) }
