import ./samples { day }

fn wait(joined: Str, rented: Str) -> Int { samples.rental(day(joined), day(rented)).wait_days() }

test "a wait counts every calendar day, leap days too" {
  expect wait("2026-05-05", "2026-05-05") == 0
  expect wait("2023-02-28", "2023-03-01") == 1
  expect wait("2024-02-28", "2024-03-01") == 2
  expect wait("1900-02-28", "1900-03-01") == 1
  expect wait("2000-02-28", "2000-03-01") == 2
  expect wait("2016-01-01", "2026-01-01") == 3_653
}
