// The routes by which a person in the queue sees where they stand.
import error
import server/auth
import server/http { Request, Response, SignedIn }
import server/private_rows { Private }
import server/verbs { Verbs }
import ./access
import ./applicant { Applicant }
import ./calendar
import ./state { database, State }

pub fn add_routes(edit router: http.Router<Text>) {
  // allow(mass-assignment): Every field of an Applicant is theirs to give.
  router.write("PUT /me/details", save_details)
  router.read("GET /me/details", show_details)
}

fn save_details(caller: SignedIn<Text>, request: Request, details: Applicant) -> Response {
  database.write(request, caller, (state, tx) => {
    error.check(details.joined_on <= calendar.date_at(tx.now), "joined_on can't be in the future")
    state.applicants.put(tx.user_id, Private(tx.user_id, details))
    http.empty(204)
  })
}

fn show_details(caller: SignedIn<Text>) -> Applicant {
  details_of(database.state(), caller.owner())
}

fn details_of(state: State, member: auth.Owner) -> Applicant {
  access.own_details(state, member) else fail error.not_found("save your details first")
}
