// The routes by which the admin manages the machines' and the dashboard's keys.
import json { Json }
import server/account
import server/api_keys { Key }
import server/http { Request, Response, Staff }
import server/members
import server/verbs { Verbs }
import ./access { KeyUse }
import ./state { database }

const max_keys_per_use = 10_000

pub fn add_routes(edit router: http.Router<Text>) {
  router.read("GET /keys/:use", list)
  router.write("DELETE /keys/:use/:id", revoke)

  // This may hash a password, so it gets a longer time limit.
  router.with(members.slow, group => group.write("POST /keys/:use", create))
}

data NewKey is Json { label: Text, password: account.Password? = none }

// A key outlasts the session that makes it, so an old session has to send the password again.
fn create(admin: Staff<Text>, request: Request, use: KeyUse, new: NewKey) -> Response {
  api_keys.create(
    request,
    http.caller_of_staff(admin),
    new.password,
    new.label,
    database,
    password_grace: 10m,
    (_, _, key) => http.json_of(201, key),
    rights: :team(use.name),
    max_keys: max_keys_per_use,
  )
}

data Keys is Json { keys: List<Key> }

fn list(_: Staff<Text>, use: KeyUse) -> Keys {
  Keys { keys: api_keys.list(database.members(), :team(use.name)) }
}

fn revoke(admin: Staff<Text>, request: Request, use: KeyUse, id: Str) -> Response {
  database.write(request, admin, (_, tx) => {
    api_keys.revoke(edit tx, :team(use.name), id)
    http.empty(204)
  })
}
