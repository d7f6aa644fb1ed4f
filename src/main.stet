// Turns completed rentals into the waiting time that a home takes. NOTES.md lists the rules that
// must always hold, and README.md says what checks each one.

import cores
import settings
import system
import server/auth
import server/config
import server/http
import server/members
import server/private_rows
import server/saved_state
import ./access
import ./accounts
import ./admin_routes
import ./applicant_replies
import ./applicant_routes
import ./landlord_routes
import ./privacy
import ./query
import ./queue_replies
import ./queue_routes
import ./state { admin_role, database, State }

// An applicant's details are read only for that applicant, once they've signed in.
claim never uses private_rows.read_as except [access.own_details]

// Each of these claims which rentals its reply is worked out from. A new search needs that too.
claim never uses State.rentals_for except [
  queue_replies.waits_for,
  queue_replies.pace_for,
  applicant_replies.homes_for,
  applicant_replies.forecast_for,
  applicant_replies.options_for,
  applicant_replies.compromise_for,
]

// No request searches the rentals unless its query has been checked for names that nothing reads.
claim before State.rentals_for(_, _) inside http.run_route {
  query.refuse_unknown_parameters returned _
}

fn add_routes(edit router: http.Router<Text>) {
  accounts.add_routes(edit router)
  admin_routes.add_routes(edit router)
  applicant_routes.add_routes(edit router)
  landlord_routes.add_routes(edit router)
  queue_routes.add_routes(edit router)
  router.health("/healthz", () => true)
}

// Routes that are open to anyone take an `unknown` or `expired` caller for a guest, and refuse a
// `bad` one. Whoever sent a credential didn't mean to get a guest's figures.
fn sign_in(request: http.SignInRequest) -> auth.SignIn<Text> {
  caller = members.identify_caller(request, database.members())
  if caller is :unknown | :expired and has_authorization(request) { :bad } else { caller }
}

fn has_authorization(request: http.SignInRequest) -> Bool {
  // It only fails for a header that's repeated or isn't UTF-8.
  header = request.credential("authorization") catch _ { return true }
  header is not none
}

// HOSTS lists the names that the server answers to, and DATA is the folder for its data.
fn main() {
  system.private_file_modes()  // so that this machine's other users can't read what it saves
  host = settings.host("HOST") else "127.0.0.1"
  port = settings.port("PORT") else 8080

  http_config = http.Config {
    max_body: 65_536,
    memory: 1 << 30,  // A forecast from half a million rentals needs more than the default.
    calls_per_tenant: 64,
    logged_params: ["name", "reference"],
    staff_role: admin_role,
  }

  // Check the settings first, since opening the data may upgrade it, and that can't be undone.
  http_config.validate(host)
  with saved_state.Store = database.open() {
    accounts.replace_admin_from_env()
    cores.each(config.core_count(port), _ => {
      http.serve(
        host,
        port,
        http_config,
        sign_in,
        http.coded_errors,
        add_routes,
        store: database.upkeep(),
      )
    })
  }
}
