// The routes that describe the queue, which anyone may call. Restricted homes count only for a
// caller who has signed in, and qualifies for them today.
import error
import json { Json }
import time { Date }
import server/http { IfSignedIn, Request }
import server/rate
import server/verbs { Verbs }
import ./access
import ./applicant { Applicant }
import ./calendar
import ./district { District }
import ./rental { Day, Rental, Rooms }
import ./state { database, State }
import ./waits { Summary, Wait }
import ./wishes { Wishes }

pub fn add_routes(edit router: http.Router<Text>) { router.read("GET /waits", show_waits) }

// Each of these requests reads every rental.
type Searches {}
Searches is http.Limit { rate = rate.Rate { name: "searches", n: 600, per: 1m } }

type Searcher = IfSignedIn<Text, Searches>

fn details_of(searcher: Searcher) -> Applicant? {
  caller = try searcher.caller
  access.own_details(database.state(), caller.owner())
}

data PeriodQuery is http.Query { from: Day? = none, to: Day? = none }

const default_period_days = 3 * 365

data DistrictWait is Json { district: District, rentals: Int, median: Wait }
data RoomsWait is Json { rooms: Rooms, rentals: Int, median: Wait }

data WaitsReply {
  from: Date,
  to: Date,
  rentals: Int,
  waits: Summary?,
  by_district: List<DistrictWait>,
  by_rooms: List<RoomsWait>,
}

WaitsReply is Json { writes_null = true }

fn show_waits(
  searcher: Searcher,
  request: Request,
  wishes: Wishes,
  period: PeriodQuery,
) -> WaitsReply {
  (details, today) = (details_of(searcher), calendar.date_at(Clock.now()))
  to = period.to else today
  from = period.from else calendar.days_before(to, default_period_days - 1)
  error.check(from <= to, "from can't be after to")
  database.read(request, state => {
    homes = state.rentals_where(home => {
      from <= home.rented_on <= to
        and wishes.are_met_by(home)
        and applicant.is_open_to(details, home, today)
    })

    by_district = homes.group_by(home => home.district).map((district, group) => {
      DistrictWait { district, rentals: group.size, median: median_wait(group) }
    })

    by_rooms = homes.group_by(home => home.rooms).map((rooms, group) => {
      RoomsWait { rooms, rentals: group.size, median: median_wait(group) }
    })

    WaitsReply {
      from,
      to,
      rentals: homes.size,
      waits: waits.summarize(homes),
      by_district: by_district.sorted_by(row => (row.median.days, row.district)),
      by_rooms: by_rooms.sorted_by(row => row.rooms),
    }
  })
}

fn median_wait(group: [Rental]) -> Wait {
  (waits.summarize(group) else panic("a group has a rental")).median
}
