// The replies that describe the queue. Restricted homes count only for a caller who has signed in,
// and qualifies for them today. Others are only told how many there were.
import format { Flat }
import json { Json }
import time { Date }
import server/auth
import ./access
import ./applicant { Applicant, may_apply }
import ./calendar
import ./district { District }
import ./pace { Winners }
import ./pace_spec { is_advancing, uncrowded }
import ./rental { Rental, Rooms }
import ./search { Search, counts_hidden_homes }
import ./state { State }
import ./trend_reply { TrendReply }
import ./waits { Summary, Wait }
import ./wishes { Wishes, suits }

// Returns none for a guest, and for a member who hasn't saved any.
fn details_if_any(state: State, member: auth.Owner?) -> Applicant? {
  claim if member is some(it) { result == access.own_details(state, it) } else { result is none }

  access.own_details(state, try member)
}

// The rentals that a caller may be told about today, for claims.
spec fn open_to(state: State, member: auth.Owner?, wishes: Wishes, today: Date) -> [Rental] {
  details = details_if_any(state, member)
  state.counted()
    .filter(home => suits(wishes, home) and may_apply(details, home.restrictions, today))
}

// The rest of those that meet the wishes.
spec fn closed_to(state: State, member: auth.Owner?, wishes: Wishes, today: Date) -> [Rental] {
  details = details_if_any(state, member)
  state.counted()
    .filter(home => suits(wishes, home) and not may_apply(details, home.restrictions, today))
}

pub data DistrictWait is Json { district: District, rentals: Int, median: Wait }
pub data RoomsWait is Json { rooms: Rooms, rentals: Int, median: Wait }

pub data WaitsReply {
  from: Date,
  to: Date,
  rentals: Int,
  rentals_restricted: Int,
  waits: Summary?,
  by_district: List<DistrictWait>,
  by_rooms: List<RoomsWait>,
}

pub WaitsReply is Json { writes_null = true }

pub fn waits_for(
  state: State,
  member: auth.Owner?,
  wishes: Wishes,
  from: Date,
  to: Date,
  today: Date,
) -> WaitsReply {
  spec expected = open_to(state, member, wishes, today).filter(home => from <= home.rented_on <= to)
  spec hidden = closed_to(state, member, wishes, today).filter(home => from <= home.rented_on <= to)
  claim result.rentals_restricted == hidden.size
  claim any homes: List<Rental> {
    is_permutation(homes, expected)
      and identical(result, describe_waits(homes, result.rentals_restricted, from, to))
  }

  details = details_if_any(state, member)
  search = Search { wishes, details, age_day: :on(today), from, to }
  found = state.rentals_for(search)
  prove is_permutation(found.homes, expected)
  proof counts_hidden_homes(state.counted(), search, found.restricted_days, from, to, today)
  prove found.restricted_days.size == hidden.size
  describe_waits(found.homes, found.restricted_days.size, from, to)
}

fn describe_waits(homes: [Rental], rentals_restricted: Int, from: Date, to: Date) -> WaitsReply {
  claim result.rentals == homes.size and result.waits == waits.summarize(homes)
  claim result.rentals_restricted == rentals_restricted

  by_district = homes.group_by(home => home.district).map((district, group) => {
    DistrictWait { district, rentals: group.size, median: median_wait(group) }
  })

  by_rooms = homes.group_by(home => home.rooms).map((rooms, group) => {
    RoomsWait { rooms, rentals: group.size, median: median_wait(group) }
  })

  WaitsReply {
    from,
    to,
    rentals: homes.size,
    rentals_restricted,
    waits: waits.summarize(homes),
    by_district: by_district.sorted_by(row => (row.median.days, row.district)),
    by_rooms: by_rooms.sorted_by(row => row.rooms),
  }
}

fn median_wait(group: [Rental]) -> Wait {
  (waits.summarize(group) else panic("a group has a rental")).median
}

pub data YearReply { from: Date, to: Date, rentals: Int, winning_date: Date, median_wait: Wait }

pub data PaceReply is Json {
  trend: Flat<TrendReply>,
  years: List<YearReply>,
  rentals_restricted: Int,
}

pub fn pace_for(state: State, member: auth.Owner?, wishes: Wishes, today: Date) -> PaceReply {
  spec expected = open_to(state, member, wishes, today).filter(home => home.rented_on <= today)
  spec hidden = closed_to(state, member, wishes, today)
    .filter(home => 0 <= today.day_number() - home.rented_on.day_number() < 1_095)
  claim result.rentals_restricted == hidden.size
  claim any homes: List<Rental> {
    is_permutation(homes, expected)
      and identical(result, describe_pace(homes, result.rentals_restricted, today))
  }

  details = details_if_any(state, member)
  search = Search { wishes, details, age_day: :on(today), to: today }
  found = state.rentals_for(search)
  prove is_permutation(found.homes, expected)

  // The years go back to the first rental, but only the last three years' restricted homes count.
  first_day = pace.first_day_of_three_years(today)
  proof counts_hidden_homes(state.counted(), search, found.restricted_days, first_day, today, today)
  prove found.restricted_days.count(day => first_day <= day) == hidden.size
  describe_pace(found.homes, found.restricted_days.count(day => first_day <= day), today)
}

fn describe_pace(homes: [Rental], rentals_restricted: Int, today: Date) -> PaceReply {
  claim result.rentals_restricted == rentals_restricted
  claim (result.trend.value.trend == "advancing") == is_advancing(uncrowded(homes, today), today)
  claim (result.trend.value.days_per_year is not none)
    == is_advancing(uncrowded(homes, today), today)

  years = homes.group_by(home => home.days_ago(today) / pace.year).map((years_ago, group) => {
    to = calendar.days_before(today, years_ago * pace.year)
    YearReply {
      from: calendar.days_before(to, pace.year - 1),
      to,
      rentals: group.size,
      winning_date: Date.from_day_number(Winners.of(group).median),
      median_wait: median_wait(group),
    }
  })

  trend = pace.measure(homes, today).trend
  PaceReply {
    trend: Flat(trend_reply.describe(trend)),
    years: years.sorted_by(it => it.to),
    rentals_restricted,
  }
}
