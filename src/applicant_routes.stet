// The routes by which a person in the queue sees where they stand.
import error
import format { Flat }
import json { Json }
import server/auth
import server/http { Request, Response, SignedIn }
import server/private_rows { Private }
import server/verbs { Verbs }
import ./access
import ./applicant { Applicant }
import ./calendar
import ./chances
import ./rental { Rental }
import ./state { database, State }
import ./wishes { Wishes }

pub fn add_routes(edit router: http.Router<Text>) {
  // allow(mass-assignment): Every field of an Applicant is theirs to give.
  router.write("PUT /me/details", save_details)
  router.read("GET /me/details", show_details)
  router.read("GET /me/homes", list_homes)
}

fn save_details(caller: SignedIn<Text>, request: Request, details: Applicant) -> Response {
  database.write(request, caller, (state, tx) => {
    error.check(details.joined_on <= calendar.date_at(tx.now), "joined_on can't be in the future")
    state.applicants.put(tx.user_id, Private(tx.user_id, details))
    http.empty(204)
  })
}

fn show_details(caller: SignedIn<Text>) -> Applicant {
  details_of(database.state(), caller.owner())
}

fn details_of(state: State, member: auth.Owner) -> Applicant {
  access.own_details(state, member) else fail error.not_found("save your details first")
}

type PageSize = Int where 1 <= it <= 200
data PageQuery is http.Query { offset: Size = 0, limit: PageSize = 50 }

data HomeReply is Json { rental: Flat<Rental>, wait_days: Int }
data HomesReply is Json { could_have_won: Int, out_of: Int, homes: List<HomeReply> }

// Lists the past homes that they could have won, latest first.
fn list_homes(
  caller: SignedIn<Text>,
  request: Request,
  wishes: Wishes,
  page: PageQuery,
) -> HomesReply {
  member = caller.owner()
  database.read(request, state => {
    person = details_of(state, member)
    homes = state.rentals_where(home => wishes.are_met_by(home))
    var won = chances.winnable(person, homes)
    won.sort_by_int(home => -home.rented_on.day_number())
    shown = won[min(page.offset, won.size)..].first_items(page.limit)
    HomesReply {
      could_have_won: won.size,
      out_of: homes.count(home => person.qualifies_for(home, home.rented_on)),
      homes: shown.map(home => HomeReply { rental: Flat(home), wait_days: home.wait_days() }),
    }
  })
}
