import ./kind { Kind }
import ./samples { days_ago, today }

const home = samples.rental(days_ago(3_000), today)

const exact = Wishes {
  districts: Set.of([home.district]),
  max_rent: 8_000,
  min_rooms: 2,
  max_rooms: 2,
  min_area: 50,
}

fn offer(homes: [Rental]) -> Text { json.encode(smallest(exact, homes)) }

test "there's no compromise when none would help" {
  expect smallest(exact, []) is none and smallest(exact, [home]) is none
  expect smallest(Wishes {}, [Rental { ..home, rent: 90_000 }]) is none
}

test "the cheapest change wins, whichever wish it's to" {
  (dear, small) = (Rental { ..home, rent: 8_200 }, Rental { ..home, area: 49 })
  (far, large) = (Rental { ..home, district: "kista" }, Rental { ..home, rooms: 3 })
  expect offer([large, far, dear, small]) == `{"change":{"min_area":49},"price":150,"more_homes":1}`
  expect offer([large, dear, far, dear])
    == `{"change":{"max_rent":8200},"price":200,"more_homes":2}`
  expect offer([large, far]) == `{"change":{"district":"kista"},"price":1000,"more_homes":1}`
  expect offer([large]) == `{"change":{"max_rooms":3.0},"price":1500,"more_homes":1}`
  expect smallest_for_each_wish(exact, [large, far, dear, small]).map(it => it.price)
    == [150, 200, 1_000, 1_500]
}

test "two wishes give way if one isn't enough" {
  both = Rental { ..home, rent: 8_100, rooms: 1.5 }
  expect offer([both]) == `{"change":{"max_rent":8100,"min_rooms":1.5},"price":850,"more_homes":1}`
  expect smallest_for_each_wish(exact, [both]).is_empty()
}

test "a home of another kind is never offered, however near it is" {
  for_youth = Wishes { ..exact, kinds: Set.of([Kind.youth]) }
  others = [home, Rental { ..home, rent: 8_001 }]
  expect smallest(for_youth, others) is none
    and smallest_for_each_wish(for_youth, others).is_empty()

  homes = others + samples.up_to_age(25, [Rental { ..home, rent: 8_500 }])
  expect json.encode(smallest(for_youth, homes))
    == `{"change":{"max_rent":8500},"price":500,"more_homes":1}`
}

test "of two districts, the one with more homes is offered" {
  (kista, solna) = (Rental { ..home, district: "kista" }, Rental { ..home, district: "solna" })
  expect offer(each([kista, solna, solna], [solna, solna, kista]))
    == `{"change":{"district":"solna"},"price":1000,"more_homes":2}`
}

test "each wish gets its own nearest home, counted with those that it opens too" {
  homes = [
    Rental { ..home, rent: 9_500 },
    Rental { ..home, rent: 9_100 },
    Rental { ..home, rent: 9_100 },
    Rental { ..home, rent: 8_001, area: 49 },  // It's the nearest of all, but takes two changes.
    Rental { ..home, area: 30 },
    Rental { ..home, area: 40 },
    Rental { ..home, rooms: 3 },
    Rental { ..home, rooms: 1.5 },
    Rental { ..home, district: "kista" },
    Rental { ..home, district: "kista", rent: 8_001 },
    Rental { ..home, district: "solna" },
    Rental { ..home, district: "solna" },
    home,
  ]

  expect smallest_for_each_wish(exact, homes).map(it => json.encode(it)) == [
    `{"change":{"min_rooms":1.5},"price":750,"more_homes":1}`,
    `{"change":{"district":"solna"},"price":1000,"more_homes":2}`,
    `{"change":{"max_rent":9100},"price":1100,"more_homes":2}`,
    `{"change":{"min_area":40},"price":1500,"more_homes":1}`,
  ]
  expect smallest_for_each_wish(Wishes {}, homes).is_empty()
  expect smallest_for_each_wish(exact, []).is_empty()
}

// A small world for the plain search below. Its steps are chosen so that prices often tie.
const districts: List<District> = ["farsta", "kista", "solna"]
const rents: List<Kronor> = [8_000, 8_750, 9_000]
const room_counts: List<Rooms> = [2, 1.5, 2.5]
const areas: List<SquareMeters> = [50, 45, 40]

type Pick = Int where 0 <= it <= 2

// Tries every set of wishes in the small world, and returns the lowest price of those that open a
// home, and the most homes that can be opened at that price.
fn search(homes: [Rental], may_change: [Wish]) -> (Int, Int)? {
  var found = List<(Int, Int)>()
  for district in districts {
    for rent in rents {
      for rooms in room_counts {
        for area in areas {
          prices: List<(Wish, Int)> = [
            (:district, if district == home.district { 0 } else { 1_000 }),
            (:rent, rent - 8_000),
            (:rooms, if rooms == 2 { 0 } else { 750 }),
            (:area, (50 - area) * 150),
          ]
          if prices.any(((wish, price)) => price > 0 and not may_change.has(wish)) { continue }
          opened = homes.count(other => {
            other != home
              and [home.district, district].has(other.district)
              and other.rent <= rent
              and [home.rooms, rooms].has(other.rooms)
              and other.area >= area
          })

          if opened > 0 { found.push((prices.sum(it => it.1), opened)) }
        }
      }
    }
  }

  found.min_by(((price, opened)) => (price, -opened))
}

test "the offers are those that a search of all wishes finds" (picks: List<[Pick; 4]>) {
  homes = picks.map(pick => Rental {
    ..home,
    district: districts[pick[0]],
    rent: rents[pick[1]],
    rooms: room_counts[pick[2]],
    area: areas[pick[3]],
  })

  expect smallest(exact, homes).map(it => (it.price, it.more_homes)) == search(homes, Wish.all)
  expect smallest_for_each_wish(exact, homes).map(it => (it.price, it.more_homes))
    == Wish.all.filter_map(wish => search(homes, [wish])).sorted_by(it => it.0)
}
