// Agents sign up here, and everyone logs in. The center's account comes from the settings.
import error
import server/account
import server/http { Anyone, NoLimit, Request, Response, SignedIn }
import server/members
import server/verbs { Verbs }
import ./state { center_role, database }

// If the settings have a name that was never taken, this creates the center's account, and shuts
// every earlier one in the same change. Those keep their names, so nobody can join under them.
pub fn set_up_center() {
  members.add_admin_from_env_with(
    "CENTER_NAME",
    "CENTER_PASSWORD",
    database,
    role: center_role,
    (draft, new) => {
      for member in draft.tx.members.list().items {
        if member.role >= center_role and member.id != new.id and not member.disabled {
          members.disable(edit draft.tx, member.id, members.allowed_by_app(), database)
        }
      }
    },
  )
}

pub fn add_routes(edit router: http.Router<Text>) {
  router.write("POST /logout", log_out)

  // These hash a password, so they get a longer time limit.
  router.with(members.slow, group => {
    group.write("POST /join", join)
    group.write("POST /login", log_in)
  })
}

// server/members limits these two itself.
fn join(_: Anyone<NoLimit>, request: Request) -> Response {
  // The center picks an agent by name, and nothing here could confirm an email address.
  error.check(not account.text_in(request, "name").has('@'), "a name can't have an @")
  members.sign_up_by_name(request, database)
}

fn log_in(_: Anyone<NoLimit>, request: Request) -> Response {
  members.log_in_by_name(request, database)
}

fn log_out(caller: SignedIn<Text>, request: Request) -> Response {
  members.log_out(request, caller, database)
}
