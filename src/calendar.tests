fn date_of(timestamp: Str) -> Text {
  "{date_at(time.parse(timestamp) else panic("it's a timestamp"))}"
}

test "a day begins at midnight in Stockholm, in winter and in summer" {
  expect date_of("2027-01-09T22:59:59Z") == "2027-01-09"
  expect date_of("2027-01-09T23:00:00Z") == "2027-01-10"
  expect date_of("2027-07-09T21:59:59Z") == "2027-07-09"
  expect date_of("2027-07-09T22:00:00Z") == "2027-07-10"
}
