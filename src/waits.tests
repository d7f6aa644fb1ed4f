import ./samples

test "no rentals have no summary" { expect summarize([]) is none }

test "years are rounded to a tenth" {
  expect [0, 18, 19, 365, 3_652].map(days => Wait(days).years) == [0, 0, 0.1, 1, 10]
}

test "each figure is the shortest wait that covers its share of the rentals" (waits: List<u8>) {
  rentals = waits.map(wait => samples.rental(samples.days_ago(wait), samples.today))
  summary = summarize(rentals) else {
    expect waits.is_empty()
    return
  }

  expect waits.map(wait => Int(wait)).min() == summary.shortest.days
  for (figure, quarters) in [
    (summary.lower_quartile, 1),
    (summary.median, 2),
    (summary.upper_quartile, 3),
    (summary.longest, 4),
  ] {
    expect 4 * waits.count(wait => wait <= figure.days) >= quarters * waits.size
    expect 4 * waits.count(wait => wait < figure.days) < quarters * waits.size
  }
}
