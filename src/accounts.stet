// The admin's account. Nobody signs up, since the admin comes from the settings.
import json { Json }
import settings
import server/account { Password }
import server/http { Anyone, NoLimit, Request, Response, SignedIn }
import server/members
import server/rules
import server/verbs { Verbs }
import ./access { admin_role }
import ./state { database }

// Adds the admin that the settings name, and shuts out every other. server/members never adds one
// name twice, so an admin who has been removed can't come back.
pub fn set_up_admin() {
  members.add_admin_from_env("ADMIN_NAME", "ADMIN_PASSWORD", database, role: admin_role)
  name = settings.text("ADMIN_NAME") else return
  kept = database.members().by_name(name) else return
  others = database.members().list().items.filter(member => member.id != kept.id)

  // On a full disk, even a change that saves nothing may fail, and that would end the start.
  if others.is_empty() { return }

  database.change(rules.no_caller(), (_, tx) => {
    tx.allow_when_full()
    for other in others {
      members.remove_account(edit tx, other.id, members.allowed_by_app(), database)
    }
  })
}

pub fn add_routes(edit router: http.Router<Text>) {
  router.write("POST /logout", log_out)

  // These hash a password, so they get a longer time limit.
  router.with(members.slow, group => {
    group.write("POST /login", log_in)
    group.write("POST /password", change_password)
  })
}

// server/members slows down anyone who guesses at passwords.
fn log_in(_: Anyone<NoLimit>, request: Request) -> Response {
  members.log_in_by_name(request, database)
}

fn log_out(caller: SignedIn<Text>, request: Request) -> Response {
  members.log_out(request, caller, database)
}

data PasswordChange is Json { password: Password, new_password: Password }

fn change_password(caller: SignedIn<Text>, request: Request, form: PasswordChange) -> Response {
  members.new_password(request, caller, form.password, form.new_password, database, (_, member) => {
    member.to_response()
  })
}
