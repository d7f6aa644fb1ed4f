// The routes by which landlords report their completed rentals.
import format { Flat }
import json { Json }
import server/http { Request, Response, SignedIn }
import server/verbs { Verbs }
import ./rental { Rental }
import ./state { database, Reference }

pub fn add_routes(edit router: http.Router<Text>) {
  // allow(mass-assignment): Every field of a Rental is the landlord's to report.
  router.write("PUT /rentals/:reference", save_rental)
}

data RentalReply is Json { reference: Text, rental: Flat<Rental>, wait_days: Int }

fn reply_for(reference: Str, rental: Rental) -> RentalReply {
  RentalReply { reference, rental: Flat(rental), wait_days: rental.wait_days() }
}

// Adds a rental, or corrects the one that has this reference.
fn save_rental(
  caller: SignedIn<Text>,
  request: Request,
  reference: Reference,
  rental: Rental,
) -> Response {
  database.write(request, caller, (state, tx) => {
    is_new = not state.rentals.has((tx.user_id, reference))
    state.rentals.put((tx.user_id, reference), rental)
    http.json_of(if is_new { 201 } else { 200 }, reply_for(reference, rental))
  })
}
