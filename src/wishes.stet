// What someone wants of a home. A wish that's left out allows anything.
import server/http
import ./district { District }
import ./kind { Kind, is_of_kind }
import ./rental { Kronor, Rental, Rooms, SquareMeters }

pub data Wishes {
  districts: Set<District> = Set(),  // any one of them
  kinds: Set<Kind> = Set(),          // any one of them
  max_rent: Kronor? = none,
  min_rooms: Rooms? = none,
  max_rooms: Rooms? = none,
  min_area: SquareMeters? = none,
}
  where min_rooms is not some(least) or least <= (max_rooms else least),
    "can't have min_rooms above max_rooms"

// A new wish also needs its name in query.stet.
pub Wishes is http.Query {
  districts as "district"
  kinds as "kind"
}

pub fn Wishes.are_met_by(self, home: Rental) -> Bool {
  claim result == suits(self, home)

  // Someone who wishes for nothing is shown everything.
  claim if identical(self, Wishes {}) { result }

  home.rent <= (@max_rent else home.rent)
    and home.rooms >= (@min_rooms else home.rooms)
    and home.rooms <= (@max_rooms else home.rooms)
    and home.area >= (@min_area else home.area)
    and @allow_district(home.district)
    and @allow_kind_of(home)
}

pub fn Wishes.allow_district(self, district: District) -> Bool {
  claim result == is_wished_district(self, district)

  @districts.is_empty() or @districts.has(district)
}

pub fn Wishes.in_any_district(self) -> Wishes {
  claim result.districts.is_empty()
  claim every home: Rental {
    suits(self, home) == (suits(result, home) and is_wished_district(self, home.district))
  }

  Wishes { ..self, districts: Set() }
}

pub fn Wishes.allow_kind_of(self, home: Rental) -> Bool {
  claim result == is_of_wished_kind(self, home)

  @kinds.is_empty() or @kinds.has(Kind.of(home.restrictions))
}

// What it means to meet the wishes, for claims. It shares no code with `are_met_by`.
pub spec fn suits(wishes: Wishes, home: Rental) -> Bool {
  is_wished_district(wishes, home.district)
    and is_of_wished_kind(wishes, home)
    and (if wishes.max_rent is some(most) { home.rent <= most })
    and (if wishes.min_rooms is some(least) { least.units <= home.rooms.units })
    and (if wishes.max_rooms is some(most) { home.rooms.units <= most.units })
    and (if wishes.min_area is some(least) { least <= home.area })
}

pub spec fn is_wished_district(wishes: Wishes, district: District) -> Bool {
  if wishes.districts.size > 0 {
    any wished in wishes.districts { wished == district }
  }
}

pub spec fn is_of_wished_kind(wishes: Wishes, home: Rental) -> Bool {
  if wishes.kinds.size > 0 {
    any kind in wishes.kinds { is_of_kind(home.restrictions, kind) }
  }
}
