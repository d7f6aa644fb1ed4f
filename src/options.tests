import ./rental { Restrictions }
import ./samples { building, days_ago, history, located, run, stuck_run, student, today }

fn prospects_of(homes: [Rental]) -> List<Prospect> {
  ranked_prospects(student, homes, today, none, today)
}

fn rows_of(homes: [Rental]) -> List<Row> { prospects_of(homes).map(it => it.row) }

fn order_of(homes: [Rental]) -> List<Text> {
  rows_of(homes).map(row => "{row.district} {row.kind.name}")
}

test "ranges go by their ends, and not by their starts or by days_behind" {
  // This one is nearer and starts sooner, but its winners are scattered, so its range is wide.
  scattered = located("alby", history(ago => 3_150 + ago / 2 + ago / 10 % 5 * 120))
  rows = rows_of(scattered + run("kista", 3_400))
  expect rows.map(row => row.district) == ["kista", "alby"]
  expect rows[1].forecast.days_behind is some(days) and days < (rows[0].forecast.days_behind else 0)
  expect rows[1].forecast.remaining is some(range) and range.at_least.days < 612
}

test "queues with no range go by days_behind, and those without one come last" {
  homes = located("alby", building(1, 0, 100))
    + stuck_run("bromma", 5_000)
    + stuck_run("kista", 3_000)
    + run("tumba", 6_000)
  expect order_of(homes) == ["tumba ordinary", "kista ordinary", "bromma ordinary", "alby ordinary"]
}

test "ties go by district, and then alphabetically by kind" {
  home = samples.rental(days_ago(100), today)
  homes = [
    Rental { ..home, district: "älvsjö" },
    Rental { ..home, restrictions: Restrictions { max_age: 25 } },
    Rental { ..home, restrictions: Restrictions { students_only: true } },
    Rental { ..home, restrictions: Restrictions { min_age: 55 } },
    home,
  ]

  expect order_of(homes)
    == ["farsta ordinary", "farsta senior", "farsta student", "farsta youth", "älvsjö ordinary"]
}

test "the last year is 365 days, and a win takes having qualified on the day" {
  home = samples.rental(days_ago(1_000), days_ago(364))
  homes = [
    home,
    Rental { ..home, rented_on: days_ago(365) },
    Rental { ..home, winner_joined_on: student.joined_on },
    Rental { ..home, restrictions: Restrictions { min_age: 23 } },  // She was 22 then.
  ]

  expect rows_of(homes).map(row => row.last_year) == [LastYear { rentals: 3, could_have_won: 1 }]
}

test "a queue is open until they're too old for its highest age limit" {
  home = samples.rental(days_ago(1_000), days_ago(900))
  homes =
    samples.up_to_age(25, [home]) + samples.up_to_age(30, [home]) + samples.up_to_age(28, [home])
  expect open_until(student, homes) == samples.day("2034-11-24")
  expect open_until(student, homes + [home]) is none
}

fn savings(own: [Rental], others: [Rental]) -> List<(District, Int?)> {
  elsewhere(prospects_of(own), prospects_of(others))
    .map(it => (it.row.value.district, it.days_saved))
}

test "another district has to end strictly before the earliest of their own" {
  own = run("farsta", 4_000) + run("kista", 3_400)
  others = run("alby", 3_400) + run("bromma", 3_399) + run("solna", 3_600)

  // Kista has 491 days to go and Bromma 490, at 240 in 550. That takes 1,126 days and 1,123.
  expect savings(own, others) == [("bromma", some(3))]
}

test "three districts are offered, however many without a range come before them" {
  stuck = stuck_run("tumba", 2_500)
  others = stuck + run("a", 3_500) + run("b", 3_400) + run("c", 3_300) + run("d", 3_200)
  expect savings([], others) == [("d", none), ("c", none), ("b", none)]
}

// The student is ahead of these winners, and the last of them got a home 190 days ago.
fn gone_quiet() -> List<Rental> {
  run("tumba", 2_500).filter(home => home.days_ago(today) >= 190)
}

test "a recent rental in one of their rows doesn't make up for another that has gone quiet" {
  expect savings(gone_quiet() + run("farsta", 4_000), run("kista", 3_400))
    == [("kista", some(1_375))]
}

test "a recent rental counts for its queue even if the forecast leaves it out" {
  // All the homes together give a range that ends after she turns 24, and the lasting ones none.
  homes = samples.up_to_age(23, run("tumba", 3_400) + run("tumba", 3_400) + run("tumba", 3_400))
    + samples.up_to_age(30, gone_quiet())
  [row] = rows_of(homes) else panic("they're all youth homes")
  expect row.forecast is ForecastReply { standing: :ahead, rentals_outgrown: 330, .. }
  expect savings(homes, run("kista", 3_400)) == []
}
