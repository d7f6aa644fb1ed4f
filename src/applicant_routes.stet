// The routes by which a person in the queue sees where they stand. Each GET only has query.stet
// check its inputs, and passes them to applicant_replies.stet, which the proofs cover. Put any new
// logic there.
import error
import server/http { Request, Response, SignedIn }
import server/private_rows { Private }
import server/verbs { Verbs }
import ./applicant { Applicant }
import ./applicant_replies as replies { CompromiseReply, HomesReply, OptionsReply, OptionsRequest }
import ./calendar
import ./forecast_reply { ForecastReply }
import ./query { DeadlineQuery, MoveQuery, OffsetPage, refuse_unknown_parameters }
import ./state { database }
import ./wishes { Wishes }

pub fn add_routes(edit router: http.Router<Text>) {
  // allow(mass-assignment): Every field of an Applicant is theirs to give.
  router.write("PUT /me/details", save_details)
  router.read("GET /me/details", show_details)
  router.read("GET /me/homes", list_homes)
  router.read("GET /me/forecast", show_forecast)
  router.read("GET /me/options", list_options)
  router.read("GET /me/compromise", show_compromise)
}

fn save_details(caller: SignedIn<Text>, request: Request, details: Applicant) -> Response {
  database.write(request, caller, (state, tx) => {
    error.check(details.joined_on <= calendar.date_at(tx.now), "joined_on can't be in the future")
    state.applicants.put(tx.user_id, Private(tx.user_id, details))
    http.empty(204)
  })
}

fn show_details(caller: SignedIn<Text>) -> Applicant {
  replies.details_or_404(database.state(), caller.owner())
}

fn list_homes(
  caller: SignedIn<Text>,
  request: Request,
  wishes: Wishes,
  page: OffsetPage,
) -> HomesReply {
  refuse_unknown_parameters(request, others: ["offset", "limit"])
  member = caller.owner()
  database.read(request, state => replies.homes_for(state, member, wishes, page))
}

fn show_forecast(
  caller: SignedIn<Text>,
  request: Request,
  wishes: Wishes,
  move: MoveQuery,
) -> ForecastReply {
  (member, today) = (caller.owner(), calendar.date_at(Clock.now()))
  ready_on = move.first_day(today)
  refuse_unknown_parameters(request, others: ["ready_on"])
  database.read(request, state => replies.forecast_for(state, member, wishes, ready_on, today))
}

fn list_options(
  caller: SignedIn<Text>,
  request: Request,
  wishes: Wishes,
  move: MoveQuery,
  deadline: DeadlineQuery,
  page: OffsetPage,
) -> OptionsReply {
  (member, today) = (caller.owner(), calendar.date_at(Clock.now()))

  // A bad value is named before an unknown parameter.
  ready_on = move.first_day(today)
  by = deadline.last_day(ready_on, today)
  refuse_unknown_parameters(request, others: ["ready_on", "by", "offset", "limit"])
  asked = OptionsRequest { wishes, ready_on, by, page }
  database.read(request, state => replies.options_for(state, member, asked, today))
}

fn show_compromise(caller: SignedIn<Text>, request: Request, wishes: Wishes) -> CompromiseReply {
  refuse_unknown_parameters(request)
  (member, today) = (caller.owner(), calendar.date_at(Clock.now()))
  database.read(request, state => replies.compromise_for(state, member, wishes, today))
}
