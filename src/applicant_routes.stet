// The routes by which a person in the queue sees where they stand. Each GET only passes its inputs
// to applicant_replies.stet, which the proofs cover, so put any new logic there.
import error
import time { Date }
import server/http { Request, Response, SignedIn }
import server/private_rows { Private }
import server/verbs { Verbs }
import ./applicant { Applicant }
import ./applicant_replies as replies { CompromiseReply, HomesReply, OptionsReply }
import ./calendar
import ./forecast
import ./forecast_reply { ForecastReply }
import ./rental { Day }
import ./state { database }
import ./wishes { Wishes, refuse_unknown_parameters }

pub fn add_routes(edit router: http.Router<Text>) {
  // allow(mass-assignment): Every field of an Applicant is theirs to give.
  router.write("PUT /me/details", save_details)
  router.read("GET /me/details", show_details)
  router.read("GET /me/homes", list_homes)
  router.read("GET /me/forecast", show_forecast)
  router.read("GET /me/options", list_options)
  router.read("GET /me/compromise", show_compromise)
}

fn save_details(caller: SignedIn<Text>, request: Request, details: Applicant) -> Response {
  database.write(request, caller, (state, tx) => {
    error.check(details.joined_on <= calendar.date_at(tx.now), "joined_on can't be in the future")
    state.applicants.put(tx.user_id, Private(tx.user_id, details))
    http.empty(204)
  })
}

fn show_details(caller: SignedIn<Text>) -> Applicant {
  replies.details_or_404(database.state(), caller.owner())
}

type PageSize = Int where 1 <= it <= 200
data PageQuery is http.Query { offset: Size = 0, limit: PageSize = 50 }

fn list_homes(
  caller: SignedIn<Text>,
  request: Request,
  wishes: Wishes,
  page: PageQuery,
) -> HomesReply {
  refuse_unknown_parameters(request, others: ["offset", "limit"])
  member = caller.owner()
  database.read(request, state => replies.homes_for(state, member, wishes, page.offset, page.limit))
}

data MoveQuery is http.Query { ready_on: Day? = none }

// Returns the first day on which they could take a home.
fn MoveQuery.first_day(self, today: Date) -> Date {
  claim fails
    == (@ready_on is some(day) and not 0 <= day.day_number() - today.day_number() <= 36_500)
  claim if succeeds { result == (@ready_on else today) }

  day = @ready_on else return today
  if not 0 <= time.days_between(today, day) <= forecast.lifetime_days {
    fail error.with_field(error.bad_request("it must be 0 to 36,500 days from today"), "ready_on")
  }

  day
}

fn show_forecast(
  caller: SignedIn<Text>,
  request: Request,
  wishes: Wishes,
  move: MoveQuery,
) -> ForecastReply {
  (member, today) = (caller.owner(), calendar.date_at(Clock.now()))
  ready_on = move.first_day(today)
  refuse_unknown_parameters(request, others: ["ready_on"])
  database.read(request, state => replies.forecast_for(state, member, wishes, ready_on, today))
}

data DeadlineQuery is http.Query { by: Day? = none }

fn list_options(
  caller: SignedIn<Text>,
  request: Request,
  wishes: Wishes,
  move: MoveQuery,
  deadline: DeadlineQuery,
  page: PageQuery,
) -> OptionsReply {
  (member, today) = (caller.owner(), calendar.date_at(Clock.now()))

  // A bad value is named before an unknown parameter.
  ready_on = move.first_day(today)
  if deadline.by is some(day) {
    if day < today {
      fail error.with_field(error.bad_request("it can't be before today"), "by")
    }

    if day < ready_on {
      fail error.with_field(error.bad_request("it can't be before you can move"), "by")
    }
  }

  refuse_unknown_parameters(request, others: ["ready_on", "by", "offset", "limit"])
  database.read(request, state => {
    replies.options_for(
      state, member, wishes, ready_on, deadline.by, page.offset, page.limit, today,
    )
  })
}

fn show_compromise(caller: SignedIn<Text>, request: Request, wishes: Wishes) -> CompromiseReply {
  refuse_unknown_parameters(request)
  (member, today) = (caller.owner(), calendar.date_at(Clock.now()))
  database.read(request, state => replies.compromise_for(state, member, wishes, today))
}
