// The smallest change of wishes that would open more homes. The wished kinds never give way, so
// homes of other kinds are passed over.
import json { Json }
import ./district { District }
import ./rental { Kronor, Rental, Rooms, SquareMeters }
import ./wishes { Wishes, is_of_wished_kind, suits }

// What it's taken to cost someone to give up on each wish, in kronor a month, as rent is.
const price_of_a_district = 1_000
const price_of_a_square_meter = 150
const price_of_a_tenth_of_a_room = 150

// A district to add, and new limits for the wishes that have to give way.
pub data Change is Json {
  district: District?,
  max_rent: Kronor?,
  min_rooms: Rooms?,
  max_rooms: Rooms?,
  min_area: SquareMeters?,
}

// Returns the least that has to change for a home to meet the wishes.
fn Change.to_reach(home: Rental, wishes: Wishes) -> Change {
  is_elsewhere = not wishes.districts.is_empty() and not wishes.districts.has(home.district)
  Change {
    district: if is_elsewhere { home.district } else { none },
    max_rent: if wishes.max_rent is some(most) and home.rent > most { home.rent } else { none },
    min_rooms: if wishes.min_rooms is some(least) and home.rooms < least {
      home.rooms
    } else {
      none
    },
    max_rooms: if wishes.max_rooms is some(most) and home.rooms > most { home.rooms } else { none },
    min_area: if wishes.min_area is some(least) and home.area < least { home.area } else { none },
  }
}

fn Change.applied_to(self, wishes: Wishes) -> Wishes {
  // It's what someone gets who copies the offer into their query.
  claim every district: District {
    result.districts.has(district)
      == (wishes.districts.has(district) or @district == some(district))
  }

  claim result.max_rent == (if @max_rent is none { wishes.max_rent } else { @max_rent })
    and result.min_rooms == (if @min_rooms is none { wishes.min_rooms } else { @min_rooms })
    and result.max_rooms == (if @max_rooms is none { wishes.max_rooms } else { @max_rooms })
    and result.min_area == (if @min_area is none { wishes.min_area } else { @min_area })

  claim identical(result.kinds, wishes.kinds)

  var districts = copy wishes.districts
  if @district is some(district) { districts.add(district) }
  Wishes {
    districts,
    kinds: wishes.kinds,
    max_rent: @max_rent else wishes.max_rent,
    min_rooms: @min_rooms else wishes.min_rooms,
    max_rooms: @max_rooms else wishes.max_rooms,
    min_area: @min_area else wishes.min_area,
  }
}

fn Change.price(self, wishes: Wishes) -> Int {
  var price = if @district is none { 0 } else { price_of_a_district }
  if (@max_rent, wishes.max_rent) is (some(new), some(was)) { price += new - was }
  if (@min_area, wishes.min_area) is (some(new), some(was)) {
    price += (was - new) * price_of_a_square_meter
  }

  if (@min_rooms, wishes.min_rooms) is (some(new), some(was)) {
    price += (was.units - new.units) * price_of_a_tenth_of_a_room
  }

  if (@max_rooms, wishes.max_rooms) is (some(new), some(was)) {
    price += (new.units - was.units) * price_of_a_tenth_of_a_room
  }

  price
}

pub data Compromise is Json { change: Change, price: Int, more_homes: Int }

// Returns none if every home of the wished kinds meets the wishes already. Of changes that have the
// same price, it chooses the one that opens most homes.
pub fn smallest(wishes: Wishes, homes: [Rental]) -> Compromise? {
  claim (result is none)
    == homes.all(home => wishes.are_met_by(home) or not is_of_wished_kind(wishes, home))
  claim if result is some(offer) {
    any home in homes {
      is_of_wished_kind(wishes, home) and offer.change == Change.to_reach(home, wishes)
    }
  }

  // Taking it opens as many homes as it says, and closes none.
  claim if result is some(offer) {
    wider = offer.change.applied_to(wishes)
    offer.more_homes >= 1
      and offer.more_homes
        == homes.count(home => wider.are_met_by(home) and not wishes.are_met_by(home))
      and every home in homes {
        if wishes.are_met_by(home) { wider.are_met_by(home) }
      }
  }

  // No other wishes for the same kinds that open a home give up less.
  claim if result is some(offer) {
    offer.price == given_up(wishes, offer.change.applied_to(wishes))
  }

  claim if result is some(offer) {
    every other: Wishes {
      every home in homes {
        if other.kinds == wishes.kinds and other.are_met_by(home) and not wishes.are_met_by(home) {
          offer.price <= given_up(wishes, other)
        }
      }
    }
  }

  missed = homes.filter(home => wishes.allow_kind_of(home) and not wishes.are_met_by(home))
  var needed_by = Map<Change, Int>()
  for home in missed { needed_by.increment(Change.to_reach(home, wishes)) }

  nearest = try missed.min_by(home => {
    needed = Change.to_reach(home, wishes)
    (needed.price(wishes), -needed_by[needed])
  })

  change = Change.to_reach(nearest, wishes)
  wider = change.applied_to(wishes)
  prove wider.are_met_by(nearest) and missed.has(nearest)
  Compromise {
    price: change.price(wishes),
    more_homes: missed.count(home => wider.are_met_by(home)),
    change,
  }
}

// The price of going from one set of wishes to any other, for claims. Dropping a limit is the same
// as moving it to the end of its range.
spec fn given_up(was: Wishes, now: Wishes) -> Int {
  goes_elsewhere = not was.districts.is_empty()
    and (now.districts.is_empty()
      or any district in now.districts { not was.districts.has(district) })
  (if goes_elsewhere { 1_000 } else { 0 })
    + max((now.max_rent else 10_000_000) - (was.max_rent else 10_000_000), 0)
    + max((was.min_area else 1) - (now.min_area else 1), 0) * 150
    + max((was.min_rooms?.units else 10) - (now.min_rooms?.units else 10), 0) * 150
    + max((now.max_rooms?.units else 1_000) - (was.max_rooms?.units else 1_000), 0) * 150
}

type Wish = district | rent | rooms | area

fn Change.is_only_to(self, wish: Wish) -> Bool {
  (@district is not none) == (wish is :district)
    and (@max_rent is not none) == (wish is :rent)
    and (@min_rooms is not none or @max_rooms is not none) == (wish is :rooms)
    and (@min_area is not none) == (wish is :area)
}

// Not everyone would set the same prices, so this gives the smallest change to each wish alone,
// where there's one that helps. The cheapest is first.
pub fn smallest_for_each_wish(wishes: Wishes, homes: [Rental]) -> List<Compromise> {
  claim is_permutation(result, Wish.all.filter_map(wish => smallest_to(wish, wishes, homes)))
  claim every i in 1..result.size { result[i - 1].price <= result[i].price }

  Wish.all.filter_map(wish => smallest_to(wish, wishes, homes)).sorted_by(it => it.price)
}

fn smallest_to(wish: Wish, wishes: Wishes, homes: [Rental]) -> Compromise? {
  // There's an offer whenever dropping that wish would open a home.
  claim (result is not none) == any home in homes { misses_only(wish, wishes, home) }

  // Taking it leaves the other wishes alone, opens as many homes as it says, and closes none.
  claim if result is some(offer) {
    wider = offer.change.applied_to(wishes)
    differ_only_in(wish, wishes, wider)
      and offer.price == given_up(wishes, wider)
      and offer.more_homes >= 1
      and offer.more_homes
        == homes.count(home => wider.are_met_by(home) and not wishes.are_met_by(home))
      and every home in homes {
        if wishes.are_met_by(home) { wider.are_met_by(home) }
      }
  }

  // No other change to that wish that opens a home gives up less.
  claim if result is some(offer) {
    every other: Wishes {
      every home in homes {
        if differ_only_in(wish, wishes, other) and suits(other, home) and not suits(wishes, home) {
          offer.price <= given_up(wishes, other)
        }
      }
    }
  }

  near = homes.filter(
    home => wishes.allow_kind_of(home) and Change.to_reach(home, wishes).is_only_to(wish)
  )
  prove every home in homes {
    (wishes.allow_kind_of(home) and Change.to_reach(home, wishes).is_only_to(wish))
      == misses_only(wish, wishes, home)
  }

  offer = try smallest(wishes, near)
  spec wider = offer.change.applied_to(wishes)
  prove offer.change.is_only_to(wish)
  prove differ_only_in(wish, wishes, wider)
  prove every home in homes {
    if wishes.are_met_by(home) { wider.are_met_by(home) }
  }

  prove every home in homes {
    if wider.are_met_by(home) and not wishes.are_met_by(home) { misses_only(wish, wishes, home) }
  }

  offer
}

spec fn misses_only(wish: Wish, wishes: Wishes, home: Rental) -> Bool {
  without_it = match wish {
    :district => Wishes { ..wishes, districts: Set() }
    :rent => Wishes { ..wishes, max_rent: none }
    :rooms => Wishes { ..wishes, min_rooms: none, max_rooms: none }
    :area => Wishes { ..wishes, min_area: none }
  }

  suits(without_it, home) and not suits(wishes, home)
}

spec fn differ_only_in(wish: Wish, was: Wishes, now: Wishes) -> Bool {
  now.kinds == was.kinds
    and (wish is :district or now.districts == was.districts)
    and (wish is :rent or now.max_rent == was.max_rent)
    and (wish is :rooms or (now.min_rooms == was.min_rooms and now.max_rooms == was.max_rooms))
    and (wish is :area or now.min_area == was.min_area)
}
