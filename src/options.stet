// Where an applicant could get a home soonest. Each district and kind is taken as its own queue.
import format { Flat }
import json { Json }
import time { Date }
import ./applicant { Applicant }
import ./chances { could_have_won }
import ./district { District }
import ./forecast
import ./forecast_reply { ForecastReply, RemainingWait, describe }
import ./kind { Kind }
import ./pace
import ./rental { Rental }

pub data Queue { district: District, kind: Kind }

fn Queue.of(home: Rental) -> Queue {
  Queue { district: home.district, kind: Kind.of(home.restrictions) }
}

pub data LastYear { rentals: Int, could_have_won: Int }

pub type Chance = unknown | unlikely | possible | likely

pub data Row {
  district: District,
  kind: Kind,
  forecast: ForecastReply,
  last_year: LastYear,
  open_until: Date?,
  chance: Chance?,  // of a home by the day that they asked about, if they did
}

pub Row is Json { writes_null = true }

// Returns a row for each queue that has any of `homes`, with the most promising first.
pub fn ranked_rows(person: Applicant, homes: [Rental], by: Date?, today: Date) -> List<Row> {
  queues = homes.group_by(home => Queue.of(home))
  var rows = queues.map((queue, group) => row_for(queue, group, person, by, today))
  rows.sort_by(row => (row.rank(), row.district, row.kind.name))
  rows
}

fn row_for(queue: Queue, homes: [Rental], person: Applicant, by: Date?, today: Date) -> Row {
  outlook = describe(forecast.forecast(person, homes, today), person, today)
  recent = homes.filter(home => 0 <= home.days_ago(today) < pace.year)
  Row {
    district: queue.district,
    kind: queue.kind,
    last_year: LastYear {
      rentals: recent.size,
      could_have_won: recent.count(home => could_have_won(person, home)),
    },
    open_until: open_until(person, homes),
    chance: by.map(day => chance_by(day, outlook.remaining)),
    forecast: outlook,
  }
}

fn chance_by(day: Date, remaining: RemainingWait?) -> Chance {
  range = remaining else return :unknown
  if range.latest <= day { :likely } else if range.earliest > day { :unlikely } else { :possible }
}

// Returns the last day on which they're young enough for one of the homes, or none if they always
// will be.
fn open_until(person: Applicant, homes: [Rental]) -> Date? {
  limits = homes.filter_map(home => home.restrictions.max_age)
  if limits.size < homes.size { return none }
  person.last_day_at_age(try limits.max())
}

// Returns a row's group, and its place in that group. The lowest comes first.
fn Row.rank(self) -> (Int, Int) {
  match (@forecast.days_behind, @forecast.remaining) {
    (some(days), _) if @forecast.standing is :ahead => (1, days)
    (_, some(range)) => (2, range.at_most.days)
    (some(days), none) => (3, days)
    (none, none) => (4, 0)
  }
}

pub data Alternative { row: Flat<Row>, days_saved: Int? }
pub Alternative is Json { writes_null = true }

const max_alternatives = 3

// Returns the first of `others` whose ranges end before all of those in their `own` rows.
pub fn elsewhere(own: [Row], others: [Row]) -> List<Alternative> {
  if own.any(row => row.forecast.standing is :ahead) { return [] }

  own_end = own.filter_map(row => row.days_at_most()).min()
  sooner = others.filter(row => {
    row.days_at_most() is some(days) and (own_end is not some(end) or days < end)
  })

  sooner.first_items(max_alternatives).map(row => {
    Alternative { row: Flat(row), days_saved: row.days_sooner_than(own_end) }
  })
}

fn Row.days_at_most(self) -> Int? { @forecast.remaining?.at_most.days }

fn Row.days_sooner_than(self, end: Int?) -> Int? { (try end) - (try @days_at_most()) }
