// The routes by which landlords report their completed rentals.
import error
import format { Flat }
import json { Json }
import server/http { Request, Response, SignedIn }
import server/verbs { Verbs }
import ./query { CursorPage }
import ./rental { Rental }
import ./state { database, Reference, State }

pub fn add_routes(edit router: http.Router<Text>) {
  // allow(mass-assignment): Every field of a Rental is the landlord's to report.
  router.write("PUT /rentals/:reference", save_rental)
  router.write("DELETE /rentals/:reference", withdraw_rental)
  router.read("GET /rentals", list_rentals)
}

pub data RentalReply is Json { reference: Text, rental: Flat<Rental>, wait_days: Int }

fn reply_for(reference: Str, rental: Rental) -> RentalReply {
  RentalReply { reference, rental: Flat(rental), wait_days: rental.wait_days() }
}

// Adds a rental, or corrects the one that has this reference.
fn save_rental(
  caller: SignedIn<Text>,
  request: Request,
  reference: Reference,
  rental: Rental,
) -> Response {
  database.write(request, caller, (state, tx) => {
    if not state.landlords.has(tx.user_id) {
      fail error.forbidden("an admin has to approve you as a landlord", code: "not_a_landlord")
    }

    is_new = not state.rentals.has((tx.user_id, reference))
    state.rentals.put((tx.user_id, reference), rental)
    http.json_of(if is_new { 201 } else { 200 }, reply_for(reference, rental))
  })
}

fn withdraw_rental(caller: SignedIn<Text>, request: Request, reference: Reference) -> Response {
  database.write(request, caller, (state, tx) => {
    if not state.rentals.has((tx.user_id, reference)) { fail error.not_found() }
    state.rentals.remove((tx.user_id, reference))
    http.empty(204)
  })
}

pub data RentalsReply { rentals: List<RentalReply>, next: Text? }
pub RentalsReply is Json { writes_null = true }

fn list_rentals(caller: SignedIn<Text>, request: Request, page: CursorPage) -> RentalsReply {
  database.read(request, state => rentals_of(state, caller.id, page))
}

pub fn rentals_of(state: State, landlord: Str, page: CursorPage) -> RentalsReply {
  found = state.rentals.all()
    .under(landlord)
    .page(page.cursor, page.limit, ((_, reference), rental) => reply_for(reference, rental))
  RentalsReply { rentals: found.items, next: found.next }
}
