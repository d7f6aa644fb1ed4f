// Signing up, logging in and leaving, and who the admin is.
import server/account
import server/http { Anyone, NoLimit, Request, Response, SignedIn }
import server/members
import server/verbs { Verbs }
import ./state { admin_role, database, State }

pub fn add_routes(edit router: http.Router<Text>) {
  router.write("POST /logout", log_out)

  // These hash a password, so they get a longer time limit.
  router.with(members.slow, group => {
    group.write("POST /join", join)
    group.write("POST /login", log_in)
    group.write("DELETE /me", leave)
  })

  database.background(
    edit router,
    operator => members.clean_up_removed(operator, database, State.remove_member),
  )
}

// Adds the admin whom the settings name, if that name is new. Earlier admins become ordinary
// members in the same change, so a crash can't leave two.
pub fn replace_admin_from_env() {
  members.add_admin_from_env_with(
    "ADMIN_NAME",
    "ADMIN_PASSWORD",
    database,
    role: admin_role,
    (draft, admin) => {
      for member in draft.tx.members.list().items {
        if member.role >= admin_role and member.id != admin.id {
          members.set_role(edit draft.tx, member.id, 0, members.allowed_by_app(), database)
        }
      }
    },
  )
}

// server/members limits these two itself.
fn join(_: Anyone<NoLimit>, request: Request) -> Response {
  members.sign_up_by_name(request, database)
}

fn log_in(_: Anyone<NoLimit>, request: Request) -> Response {
  members.log_in_by_name(request, database)
}

fn log_out(caller: SignedIn<Text>, request: Request) -> Response {
  members.log_out(request, caller, database)
}

// Ten minutes after logging in, a member has to send their password to do this.
fn leave(caller: SignedIn<Text>, request: Request) -> Response {
  password = account.password_if_sent(request)
  members.delete_account(request, caller, password, database, password_grace: 600s)
}
