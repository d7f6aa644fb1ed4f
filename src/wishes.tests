import ./samples { day }

const home = samples.rental(day("2017-02-01"), day("2027-02-01"))

test "a home on the edge of every wish meets them" {
  expect Wishes {}.are_met_by(home)
  expect Wishes {
    districts: Set.of([District("kista"), District("farsta")]),
    max_rent: 8_000,
    min_rooms: 2,
    max_rooms: 2,
    min_area: 50,
  }.are_met_by(home)
}

test "a home has to meet every wish" {
  expect not Wishes { districts: Set.of([District("kista")]) }.are_met_by(home)
  expect not Wishes { max_rent: 7_999 }.are_met_by(home)
  expect not Wishes { min_rooms: 2.5 }.are_met_by(home)
  expect not Wishes { max_rooms: 1.5 }.are_met_by(home)
  expect not Wishes { min_area: 51 }.are_met_by(home)
}
