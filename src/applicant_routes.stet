// The routes by which a person in the queue sees where they stand.
import error
import format { Flat }
import json { Json }
import time { Date }
import server/auth
import server/http { Request, Response, SignedIn }
import server/private_rows { Private }
import server/verbs { Verbs }
import ./access
import ./applicant { Applicant }
import ./calendar
import ./chances
import ./compromise { Compromise }
import ./forecast { Standing }
import ./pace
import ./queue_replies { TrendReply }
import ./rental { Rental }
import ./search { Search }
import ./state { database, State }
import ./waits { Wait }
import ./wishes { Wishes }

pub fn add_routes(edit router: http.Router<Text>) {
  // allow(mass-assignment): Every field of an Applicant is theirs to give.
  router.write("PUT /me/details", save_details)
  router.read("GET /me/details", show_details)
  router.read("GET /me/homes", list_homes)
  router.read("GET /me/forecast", show_forecast)
  router.read("GET /me/compromise", show_compromise)
}

fn save_details(caller: SignedIn<Text>, request: Request, details: Applicant) -> Response {
  database.write(request, caller, (state, tx) => {
    error.check(details.joined_on <= calendar.date_at(tx.now), "joined_on can't be in the future")
    state.applicants.put(tx.user_id, Private(tx.user_id, details))
    http.empty(204)
  })
}

fn show_details(caller: SignedIn<Text>) -> Applicant {
  details_of(database.state(), caller.owner())
}

fn details_of(state: State, member: auth.Owner) -> Applicant {
  access.own_details(state, member) else fail error.not_found("save your details first")
}

type PageSize = Int where 1 <= it <= 200
data PageQuery is http.Query { offset: Size = 0, limit: PageSize = 50 }

data HomeReply is Json { rental: Flat<Rental>, wait_days: Int }
data HomesReply is Json { could_have_won: Int, out_of: Int, homes: List<HomeReply> }

// Lists the past homes that they could have won, latest first.
fn list_homes(
  caller: SignedIn<Text>,
  request: Request,
  wishes: Wishes,
  page: PageQuery,
) -> HomesReply {
  member = caller.owner()
  database.read(request, state => {
    person = details_of(state, member)
    homes = state.rentals_for(Search { wishes, details: person, age_day: :when_rented })
    var won = chances.winnable(person, homes)
    won.sort_by_int(home => -home.rented_on.day_number())
    shown = won[min(page.offset, won.size)..].first_items(page.limit)
    HomesReply {
      could_have_won: won.size,
      out_of: homes.size,
      homes: shown.map(home => HomeReply { rental: Flat(home), wait_days: home.wait_days() }),
    }
  })
}

// The last three years' homes that they qualify for today.
fn current_homes(person: Applicant, wishes: Wishes, today: Date) -> Search {
  Search {
    wishes,
    details: person,
    age_day: :on(today),
    from: pace.evidence_begins(today),
    to: today,
  }
}

data RemainingWait { at_least: Wait, at_most: Wait, earliest: Date, latest: Date }

data ForecastReply {
  waited: Wait,
  standing: Standing,
  days_behind: Int?,
  trend: Flat<TrendReply>,
  remaining: RemainingWait?,
  rentals: Int,
  rentals_outgrown: Int,
}

ForecastReply is Json { writes_null = true }

fn show_forecast(caller: SignedIn<Text>, request: Request, wishes: Wishes) -> ForecastReply {
  (member, today) = (caller.owner(), calendar.date_at(Clock.now()))
  database.read(request, state => {
    person = details_of(state, member)
    homes = state.rentals_for(current_homes(person, wishes, today))
    outlook = forecast.forecast(person, homes, today)
    ForecastReply {
      waited: Wait.between(person.joined_on, today),
      standing: outlook.standing(person, today),
      days_behind: outlook.days_behind(person, today),
      trend: Flat(queue_replies.describe(outlook.trend)),
      remaining: outlook.dates.map(dates => RemainingWait {
        at_least: Wait.between(today, dates.earliest),
        at_most: Wait.between(today, dates.latest),
        earliest: dates.earliest,
        latest: dates.latest,
      }),
      rentals: outlook.evidence.size,
      rentals_outgrown: outlook.outgrown,
    }
  })
}

data CompromiseReply { homes: Int, smallest: Compromise?, for_each_wish: List<Compromise> }
CompromiseReply is Json { writes_null = true }

fn show_compromise(caller: SignedIn<Text>, request: Request, wishes: Wishes) -> CompromiseReply {
  (member, today) = (caller.owner(), calendar.date_at(Clock.now()))
  database.read(request, state => {
    person = details_of(state, member)

    // It's advice for today, so it leaves out old rents, and homes that they've outgrown.
    current = state.rentals_for(current_homes(person, Wishes {}, today))
    choices = chances.winnable(person, current)
    CompromiseReply {
      homes: choices.count(home => wishes.are_met_by(home)),
      smallest: compromise.smallest(wishes, choices),
      for_each_wish: compromise.smallest_for_each_wish(wishes, choices),
    }
  })
}
