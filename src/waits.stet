// Summaries of how long the winners had waited.
import json { Json }
import time { Date }
import ./rental { Rental }

type Years = Decimal(1)
const days_in_400_years = 146_097

// The days are exact. The years are rounded, and only for reading.
pub data Wait is Json { days: Int, years: Years }

pub fn Wait.new(days: Int) -> Wait {
  claim result.days == days

  years = Years.from_ratio(days * 400, days_in_400_years, :half_up)
  Wait { days, years: years else panic("a wait is far shorter than a Decimal's range") }
}

pub fn Wait.between(first: Date, last: Date) -> Wait { Wait(time.days_between(first, last)) }

pub data Summary is Json {
  shortest: Wait,
  lower_quartile: Wait,
  median: Wait,
  upper_quartile: Wait,
  longest: Wait,
}

// Returns none if there are no rentals.
pub fn summarize(rentals: [Rental]) -> Summary? {
  claim (result is none) == rentals.is_empty()
  claim if result is some(summary) {
    is_shortest_wait(rentals, summary.shortest.days)
      and is_wait_percentile(rentals, 25, summary.lower_quartile.days)
      and is_wait_percentile(rentals, 50, summary.median.days)
      and is_wait_percentile(rentals, 75, summary.upper_quartile.days)
      and is_wait_percentile(rentals, 100, summary.longest.days)
  }

  if rentals.is_empty() { return none }
  days = rentals.map(rental => rental.wait_days()).sorted()
  proof order_is_ignored(days, rentals.map(home => home.wait_days()))
  Summary {
    shortest: Wait(days[0]),
    lower_quartile: Wait(percentile(days, 25)),
    median: Wait(percentile(days, 50)),
    upper_quartile: Wait(percentile(days, 75)),
    longest: Wait(percentile(days, 100)),
  }
}

// Returns the smallest value that at least `percent` of the values are at or below. It's never an
// average of two, so it stays a whole number of days.
pub fn percentile(sorted: [Int], percent: Int) -> Int {
  require not sorted.is_empty(), 1 <= percent <= 100
  proved require sorted.is_sorted()

  claim is_percentile(sorted, percent, result)

  sorted[(sorted.size * percent).ceil_div(100) - 1]
}

spec fn is_percentile(values: [Int], percent: Int, figure: Int) -> Bool {
  100 * values.count(value => value <= figure) >= percent * values.size
    and 100 * values.count(value => value < figure) < percent * values.size
}

proof fn order_is_ignored(values: [Int], others: [Int]) {
  require is_permutation(values, others)

  claim every percent: Int {
    every figure: Int {
      is_percentile(values, percent, figure) == is_percentile(others, percent, figure)
    }
  }
}

spec fn is_shortest_wait(rentals: [Rental], days: Int) -> Bool {
  (any home in rentals { home.wait_days() == days })
    and every home in rentals { days <= home.wait_days() }
}

spec fn is_wait_percentile(rentals: [Rental], percent: Int, days: Int) -> Bool {
  is_percentile(rentals.map(home => home.wait_days()), percent, days)
}
