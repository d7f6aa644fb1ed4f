// What someone wants of a home. A wish that's left out allows anything.
import server/http
import ./district { District }
import ./rental { Kronor, Rental, Rooms, SquareMeters }

pub data Wishes {
  districts: Set<District> = Set(),  // any one of them
  max_rent: Kronor? = none,
  min_rooms: Rooms? = none,
  max_rooms: Rooms? = none,
  min_area: SquareMeters? = none,
}
  where min_rooms is not some(least) or least <= (max_rooms else least),
    "can't have min_rooms above max_rooms"

pub Wishes is http.Query { districts as "district" }

pub fn Wishes.are_met_by(self, home: Rental) -> Bool {
  home.rent <= (@max_rent else home.rent)
    and home.rooms >= (@min_rooms else home.rooms)
    and home.rooms <= (@max_rooms else home.rooms)
    and home.area >= (@min_area else home.area)
    and (@districts.is_empty() or @districts.has(home.district))
}
