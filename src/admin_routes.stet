// The routes by which an admin decides who is a landlord.
import error
import json { Json }
import server/http { Request, Response, Staff }
import server/verbs { Verbs }
import ./state { database, Landlord, State }

pub fn add_routes(edit router: http.Router<Text>) {
  router.read("GET /landlords", list_landlords)
  router.write("PUT /landlords/:name", approve_landlord)
  router.write("DELETE /landlords/:name", suspend_landlord)
}

pub data LandlordReply is Json { name: Text, rentals: Int }
pub data LandlordsReply is Json { landlords: List<LandlordReply> }

fn list_landlords(_: Staff<Text>, request: Request) -> LandlordsReply {
  database.read(request, state => landlords_of(state))
}

pub fn landlords_of(state: State) -> LandlordsReply {
  landlords = state.landlords.all().to_list().map(((id, landlord)) => {
    LandlordReply { name: landlord.name, rentals: state.rentals.count_under(id) }
  })

  LandlordsReply { landlords }
}

fn approve_landlord(caller: Staff<Text>, request: Request, name: Str) -> Response {
  database.write(request, caller, (state, tx) => {
    member = error.found(tx.members.by_name(name))
    state.landlords.put(member.id, Landlord { name: member.name })
    http.empty(204)
  })
}

// Their rentals are kept, but don't count unless they're approved again.
fn suspend_landlord(caller: Staff<Text>, request: Request, name: Str) -> Response {
  database.write(request, caller, (state, tx) => {
    member = error.found(tx.members.by_name(name))
    if not state.landlords.has(member.id) { fail error.not_found() }
    state.landlords.remove(member.id)
    http.empty(204)
  })
}
