// Proves that no GET reveals anything about another member's details. Nothing calls this code.
import error
import time { Date }
import server/auth
import server/private_rows { Private }
import ./access { own_details }
import ./admin_routes { LandlordsReply }
import ./applicant { Applicant }
import ./applicant_replies { CompromiseReply, HomesReply, OptionsReply, OptionsRequest }
import ./forecast_reply { ForecastReply }
import ./landlord_routes { RentalsReply }
import ./query { CursorPage, OffsetPage }
import ./queue_replies { PaceReply, WaitsReply }
import ./state { State }
import ./wishes { Wishes }

// Every GET route that reads the stored data, with its inputs. Add a case for each new one.
pub type Get =
  | waits(wishes: Wishes, from: Date, to: Date)
  | pace(Wishes)
  | details
  | homes(Wishes, OffsetPage)
  | forecast(wishes: Wishes, ready_on: Date)
  | options(OptionsRequest)
  | compromise(Wishes)
  | rentals(CursorPage)
  | landlords

type Outcome =
  | waits(WaitsReply)
  | pace(PaceReply)
  | details(Applicant)
  | homes(HomesReply)
  | forecast(ForecastReply)
  | options(OptionsReply)
  | compromise(CompromiseReply)
  | rentals(RentalsReply)
  | landlords(LandlordsReply)
  | refused(error.Error)

// Returns none for a guest's call of a route that needs a member, whose handler isn't run.
fn reply_to(state: State, caller: auth.Owner?, get: Get, today: Date) -> Outcome? {
  match get {
    :waits(wishes, from, to) =>
      :waits(queue_replies.waits_for(state, caller, wishes, from, to, today))
    :pace(wishes) => :pace(queue_replies.pace_for(state, caller, wishes, today))
    :details => :details(applicant_replies.details_or_404(state, try caller))
    :homes(wishes, page) => :homes(applicant_replies.homes_for(state, try caller, wishes, page))
    :forecast(wishes, ready_on) =>
      :forecast(applicant_replies.forecast_for(state, try caller, wishes, ready_on, today))
    :options(asked) => :options(applicant_replies.options_for(state, try caller, asked, today))
    :compromise(wishes) =>
      :compromise(applicant_replies.compromise_for(state, try caller, wishes, today))
    :rentals(page) => :rentals(landlord_routes.rentals_of(state, (try caller).id, page))
    :landlords => :landlords(admin_routes.landlords_of(state))
  }
}

fn outcome_of(state: State, caller: auth.Owner?, get: Get, today: Date) -> Outcome? {
  reply_to(state, caller, get, today) catch refusal { :refused(refusal) }
}

// Saving, changing or deleting someone's details makes no difference to what anyone else gets.
// `fails nothing` makes sure that refusals are caught and compared too.
pub fn hidden_details_change_no_reply(
  edit state: State,
  caller: auth.Owner?,
  get: Get,
  today: Date,
  other_id: Str,
  details: Applicant?,
) -> ProofOnly<Bool> fails nothing {
  claim result

  if caller is some(member) and member.id == other_id { return proof_only(true) }

  spec was = state
  before = outcome_of(state, caller, get, today)
  if details is some(saved) {
    state.applicants.put(other_id, Private(other_id, saved))
  } else {
    state.applicants.remove(other_id)
  }

  prove if caller is some(member) {
    identical(own_details(was, member), own_details(state, member))
  }

  after = outcome_of(state, caller, get, today)

  // It's much quicker to prove a route at a time.
  prove if get is :waits(_, _, _) { identical(before, after) }
  prove if get is :pace(_) { identical(before, after) }
  prove if get is :details { identical(before, after) }
  prove if get is :homes(_, _) { identical(before, after) }
  prove if get is :forecast(_, _) { identical(before, after) }
  prove if get is :options(_) { identical(before, after) }
  prove if get is :compromise(_) { identical(before, after) }
  prove if get is :rentals(_) { identical(before, after) }
  prove if get is :landlords { identical(before, after) }
  proof_only(identical(before, after))
}
