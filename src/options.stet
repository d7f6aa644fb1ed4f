// Where an applicant could get a home soonest. Each district and kind is taken as its own queue.
import json { Json }
import time { Date }
import ./applicant { Applicant }
import ./district { District }
import ./forecast
import ./forecast_reply { ForecastReply, describe }
import ./kind { Kind }
import ./rental { Rental }

pub data Queue { district: District, kind: Kind }

fn Queue.of(home: Rental) -> Queue {
  Queue { district: home.district, kind: Kind.of(home.restrictions) }
}

pub data Row { district: District, kind: Kind, forecast: ForecastReply }
pub Row is Json { writes_null = true }

// Returns a row for each queue that has any of `homes`, with the most promising first.
pub fn ranked_rows(person: Applicant, homes: [Rental], today: Date) -> List<Row> {
  queues = homes.group_by(home => Queue.of(home))
  var rows = queues.map((queue, group) => row_for(queue, group, person, today))
  rows.sort_by(row => (row.rank(), row.district, row.kind.name))
  rows
}

fn row_for(queue: Queue, homes: [Rental], person: Applicant, today: Date) -> Row {
  Row {
    district: queue.district,
    kind: queue.kind,
    forecast: describe(forecast.forecast(person, homes, today), person, today),
  }
}

// Returns a row's group, and its place in that group. The lowest comes first.
fn Row.rank(self) -> (Int, Int) {
  match (@forecast.days_behind, @forecast.remaining) {
    (some(days), _) if @forecast.standing is :ahead => (1, days)
    (_, some(range)) => (2, range.at_most.days)
    (some(days), none) => (3, days)
    (none, none) => (4, 0)
  }
}
