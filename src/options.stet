// Where an applicant could get a home soonest. Each district and kind is taken as its own queue.
part options_proofs

import format { Flat }
import json { Json }
import time { Date }
import ./applicant { Applicant, meets }
import ./chances { beats_winner, could_have_won }
import ./district { District }
import ./forecast
import ./forecast_reply { ForecastReply, RemainingWait, describe }
import ./kind { Kind }
import ./options_spec {
  closes_after, ends_sooner, ends_while_open, has_row, homes_in, is_in, is_in_order,
  is_worked_out_from, saves,
}
import ./pace
import ./pace_spec { last_year }
import ./rental { Rental }

pub data Queue { district: District, kind: Kind }

fn Queue.of(home: Rental) -> Queue {
  Queue { district: home.district, kind: Kind.of(home.restrictions) }
}

pub data LastYear { rentals: Int, could_have_won: Int }

fn LastYear.of(homes: [Rental], person: Applicant, today: Date) -> LastYear {
  claim result.rentals == last_year(homes, today).size
  claim result.could_have_won == last_year(homes, today).count(home => beats_winner(person, home))

  recent = homes.filter(home => 0 <= home.days_ago(today) < pace.year)
  prove identical(recent, last_year(homes, today))
  LastYear {
    rentals: recent.size,
    could_have_won: recent.count(home => could_have_won(person, home)),
  }
}

pub type Chance = unknown | unlikely | possible | likely

pub data Row {
  district: District,
  kind: Kind,
  forecast: ForecastReply,
  last_year: LastYear,
  open_until: Date?,
  chance: Chance?,  // of a home by the day that they asked about, if they did
}

pub Row is Json { writes_null = true }

// All that's worked out about a queue: the row that's shown, and what only `elsewhere` needs.
pub data Prospect { row: Row, has_let_lately: Bool }

// Returns a prospect for each queue that has any of `homes`, with the most promising first.
pub fn ranked_prospects(
  person: Applicant,
  homes: [Rental],
  ready_on: Date,
  by: Date?,
  today: Date,
) -> List<Prospect> {
  // Each home is in exactly one row, and each row shows just its own homes.
  claim every home in homes { result.count(it => is_in(it.row, home)) == 1 }
  claim every it in result {
    is_worked_out_from(it, homes_in(it.row, homes), person, ready_on, by, today)
  }

  claim is_in_order(result)

  // Nobody is given hope, or has it taken away, by a queue that has no range.
  claim every it in result {
    if it.row.forecast.remaining is none {
      it.row.chance is none or it.row.chance is some(:unknown)
    }
  }

  // Nobody is shown a date before they can move, or after the queue has closed to them.
  claim every it in result {
    it.row.forecast.has_no_date_before(ready_on) and ends_while_open(it.row)
  }

  in_order(prospect_of_each_queue(person, homes, ready_on, by, today))
}

fn prospect_of_each_queue(
  person: Applicant,
  homes: [Rental],
  ready_on: Date,
  by: Date?,
  today: Date,
) -> List<Prospect> {
  claim every home in homes { result.count(it => is_in(it.row, home)) == 1 }
  claim every it in result {
    is_worked_out_from(it, homes_in(it.row, homes), person, ready_on, by, today)
  }

  queues = homes.group_by(home => Queue.of(home))
  prove every queue, group in queues {
    identical(group, homes.filter(home => Queue.of(home) == queue))
  }

  all = queues.map((queue, group) => prospect_of(queue, group, person, ready_on, by, today))
  prove every i in 0..all.size { all[i].queue() == queues.keys()[i] }
  prove every home in homes {
    any it in all { is_in(it.row, home) }
  }

  prove every i in 0..all.size {
    every j in 0..i { all[i].queue() != all[j].queue() }
  }

  prove every it in all {
    identical(homes_in(it.row, homes), homes.filter(home => Queue.of(home) == it.queue()))
  }

  prove every it in all {
    queues.has(it.queue()) and identical(queues[it.queue()], homes_in(it.row, homes))
  }

  prove every it in all {
    homes_in(it.row, homes).size > 0
      and identical(
        it,
        prospect_of(it.queue(), homes_in(it.row, homes), person, ready_on, by, today),
      )
  }

  all
}

fn in_order(take prospects: List<Prospect>) -> List<Prospect> {
  proved require every it in prospects {
    if it.row.forecast.standing is :ahead { it.row.forecast.days_behind is not none }
  }

  claim is_permutation(result, old prospects) and is_in_order(result)

  prospects.sort_by(it => (it.row.rank(), it.row.district, it.row.kind.name))
  prospects
}

spec fn Prospect.queue(self) -> Queue { Queue { district: @row.district, kind: @row.kind } }

fn prospect_of(
  queue: Queue,
  homes: [Rental],
  person: Applicant,
  ready_on: Date,
  by: Date?,
  today: Date,
) -> Prospect {
  require not homes.is_empty()

  claim result.row.district == queue.district and result.row.kind == queue.kind
  claim is_worked_out_from(result, homes, person, ready_on, by, today)

  predicted = forecast.forecast(person, homes, ready_on, today)
  prove if predicted.dates is some(dates) {
    predicted.kept_homes.size > 0
      and homes.has(predicted.kept_homes[0])
      and meets(person, predicted.kept_homes[0].restrictions, dates.latest)
  }

  outlook = describe(predicted, person, today)
  row = Row {
    district: queue.district,
    kind: queue.kind,
    last_year: LastYear.of(homes, person, today),
    open_until: open_until(person, homes),
    chance: by.map(day => chance_by(day, outlook.remaining)),
    forecast: outlook,
  }

  Prospect { row, has_let_lately: pace.has_let_lately(homes, today) }
}

fn chance_by(day: Date, remaining: RemainingWait?) -> Chance {
  range = remaining else return :unknown
  if range.latest <= day { :likely } else if range.earliest > day { :unlikely } else { :possible }
}

// Returns the last day on which they're young enough for one of the homes, or none if they always
// will be.
fn open_until(person: Applicant, homes: [Rental]) -> Date? {
  require not homes.is_empty()

  claim closes_after(result, person, homes)

  limits = homes.filter_map(home => home.restrictions.max_age)
  if limits.size < homes.size { return none }
  person.last_day_at_age(try limits.max())
}

// Returns a row's group, and its place in that group. The lowest comes first.
fn Row.rank(self) -> (Int, Int) {
  match (@forecast.days_behind, @forecast.remaining) {
    (some(days), _) if @forecast.standing is :ahead => (1, days)
    (_, some(range)) => (2, range.latest.day_number())
    (some(days), none) => (3, days)
    (none, none) => (4, 0)
  }
}

pub data Alternative { row: Flat<Row>, days_saved: Int? }
pub Alternative is Json { writes_null = true }

const max_alternatives = 3

// Returns the first of `others` whose ranges end before all of those in their `own` queues.
pub fn elsewhere(own: [Prospect], others: [Prospect]) -> List<Alternative> {
  claim if any it in own { it.row.forecast.standing is :ahead and it.has_let_lately } {
    result.is_empty()
  } else {
    expected = others.filter(it => ends_sooner(it.row, own))
    identical(result.map(it => it.row.value), expected[..min(expected.size, 3)].map(it => it.row))
  }

  claim every it in result {
    has_row(others, it.row.value) and saves(it.row.value, it.days_saved, own)
  }

  // Nobody is sent to a queue that has no range, or that wouldn't save them a day.
  claim every it in result {
    it.row.value.forecast.remaining is not none and (if it.days_saved is some(days) { days >= 1 })
  }

  // Leading a queue that lets nothing mustn't hide the ones that do.
  if own.any(it => it.row.forecast.standing is :ahead and it.has_let_lately) { return [] }

  own_end = own.filter_map(it => it.row.end()).min()
  sooner =
    others.filter(it => it.row.end() is some(end) and (own_end is not some(day) or end < day))
  sooner.first_items(max_alternatives).map(it => {
    Alternative { row: Flat(it.row), days_saved: it.row.days_sooner_than(own_end) }
  })
}

fn Row.end(self) -> Date? { @forecast.remaining?.latest }

fn Row.days_sooner_than(self, day: Date?) -> Int? { time.days_between(try @end(), try day) }
