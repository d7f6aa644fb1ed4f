import ./samples { days_ago, today }

const home = samples.rental(days_ago(3_000), today)

const exact = Wishes {
  districts: Set.of([home.district]),
  max_rent: 8_000,
  min_rooms: 2,
  max_rooms: 2,
  min_area: 50,
}

fn offer(homes: [Rental]) -> Text { json.encode(smallest(exact, homes)) }

test "there's no compromise when none would help" {
  expect smallest(exact, []) is none and smallest(exact, [home]) is none
  expect smallest(Wishes {}, [Rental { ..home, rent: 90_000 }]) is none
}

test "the cheapest change wins, whichever wish it's to" {
  (dear, small) = (Rental { ..home, rent: 8_200 }, Rental { ..home, area: 49 })
  (far, large) = (Rental { ..home, district: "kista" }, Rental { ..home, rooms: 3 })
  expect offer([large, far, dear, small]) == `{"change":{"min_area":49},"price":150,"more_homes":1}`
  expect offer([large, dear, far, dear])
    == `{"change":{"max_rent":8200},"price":200,"more_homes":2}`
  expect offer([large, far]) == `{"change":{"district":"kista"},"price":1000,"more_homes":1}`
  expect offer([large]) == `{"change":{"max_rooms":3.0},"price":1500,"more_homes":1}`
  expect smallest_for_each_wish(exact, [large, far, dear, small]).map(it => it.price)
    == [150, 200, 1_000, 1_500]
}

test "two wishes give way if one isn't enough" {
  both = Rental { ..home, rent: 8_100, rooms: 1.5 }
  expect offer([both]) == `{"change":{"max_rent":8100,"min_rooms":1.5},"price":850,"more_homes":1}`
  expect smallest_for_each_wish(exact, [both]).is_empty()
}

test "of two districts, the one with more homes is offered" {
  (kista, solna) = (Rental { ..home, district: "kista" }, Rental { ..home, district: "solna" })
  expect offer(each([kista, solna, solna], [solna, solna, kista]))
    == `{"change":{"district":"solna"},"price":1000,"more_homes":2}`
}
