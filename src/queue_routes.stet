// The routes that describe the queue, which anyone may call. Restricted homes count only for a
// caller who has signed in, and qualifies for them today.
import error
import format { Flat }
import json { Json }
import time { Date }
import server/http { IfSignedIn, Request }
import server/rate
import server/verbs { Verbs }
import ./access
import ./applicant { Applicant }
import ./calendar
import ./district { District }
import ./pace { Pace, Trend, Winners }
import ./rental { Day, Rental, Rooms }
import ./search { Search }
import ./state { database, State }
import ./waits { Summary, Wait }
import ./wishes { Wishes }

pub fn add_routes(edit router: http.Router<Text>) {
  router.read("GET /waits", show_waits)
  router.read("GET /pace", show_pace)
}

// Each of these requests reads every rental.
type Searches {}
Searches is http.Limit { rate = rate.Rate { name: "searches", n: 600, per: 1m } }

type Searcher = IfSignedIn<Text, Searches>

fn details_of(searcher: Searcher) -> Applicant? {
  caller = try searcher.caller
  access.own_details(database.state(), caller.owner())
}

data PeriodQuery is http.Query { from: Day? = none, to: Day? = none }

data DistrictWait is Json { district: District, rentals: Int, median: Wait }
data RoomsWait is Json { rooms: Rooms, rentals: Int, median: Wait }

data WaitsReply {
  from: Date,
  to: Date,
  rentals: Int,
  waits: Summary?,
  by_district: List<DistrictWait>,
  by_rooms: List<RoomsWait>,
}

WaitsReply is Json { writes_null = true }

fn show_waits(
  searcher: Searcher,
  request: Request,
  wishes: Wishes,
  period: PeriodQuery,
) -> WaitsReply {
  (details, today) = (details_of(searcher), calendar.date_at(Clock.now()))
  to = period.to else today
  from = period.from else pace.evidence_begins(to)
  error.check(from <= to, "from can't be after to")
  database.read(request, state => {
    homes = state.rentals_for(Search { wishes, details, age_day: :on(today), from, to })
    by_district = homes.group_by(home => home.district).map((district, group) => {
      DistrictWait { district, rentals: group.size, median: median_wait(group) }
    })

    by_rooms = homes.group_by(home => home.rooms).map((rooms, group) => {
      RoomsWait { rooms, rentals: group.size, median: median_wait(group) }
    })

    WaitsReply {
      from,
      to,
      rentals: homes.size,
      waits: waits.summarize(homes),
      by_district: by_district.sorted_by(row => (row.median.days, row.district)),
      by_rooms: by_rooms.sorted_by(row => row.rooms),
    }
  })
}

fn median_wait(group: [Rental]) -> Wait {
  (waits.summarize(group) else panic("a group has a rental")).median
}

// How many days the winning date moves forward in a year. At 365, waits stay as long as they are.
pub data DaysPerYear { slowest: Int, typical: Int, fastest: Int }

pub data TrendReply { trend: Text, days_per_year: DaysPerYear? }
pub TrendReply is Json { writes_null = true }

pub fn describe(trend: Trend) -> TrendReply {
  match trend {
    :too_few_rentals => TrendReply { trend: "too_few_rentals", days_per_year: none }
    :too_short_a_history => TrendReply { trend: "too_short_a_history", days_per_year: none }
    :too_scattered => TrendReply { trend: "too_scattered", days_per_year: none }
    :not_advancing => TrendReply { trend: "not_advancing", days_per_year: none }
    :advancing(advance) => TrendReply { trend: "advancing", days_per_year: yearly(advance.pace) }
  }
}

fn yearly(moved: Pace) -> DaysPerYear {
  DaysPerYear {
    slowest: moved.slowest * pace.year / moved.over_days,
    typical: moved.typical * pace.year / moved.over_days,
    fastest: moved.fastest * pace.year / moved.over_days,
  }
}

data YearReply { from: Date, to: Date, rentals: Int, winning_date: Date, median_wait: Wait }
data PaceReply is Json { trend: Flat<TrendReply>, years: List<YearReply> }

fn show_pace(searcher: Searcher, request: Request, wishes: Wishes) -> PaceReply {
  (details, today) = (details_of(searcher), calendar.date_at(Clock.now()))
  database.read(request, state => {
    homes = state.rentals_for(Search { wishes, details, age_day: :on(today), to: today })
    years = homes.group_by(home => home.days_ago(today) / pace.year).map((years_ago, group) => {
      to = calendar.days_before(today, years_ago * pace.year)
      YearReply {
        from: calendar.days_before(to, pace.year - 1),
        to,
        rentals: group.size,
        winning_date: Date.from_day_number(Winners.of(group).median),
        median_wait: median_wait(group),
      }
    })

    PaceReply {
      trend: Flat(describe(pace.trend(homes, today))),
      years: years.sorted_by(it => it.to),
    }
  })
}
