// Who may do what. The lab's programs sign in with API keys, and its admin with a password.
import error
import json { Json }
import server/api_keys
import server/auth
import server/http { SignedIn }
import server/verbs { NoDatabase }
import ./state { database }

pub const admin_role = 1

// The kinds of caller that a route can let in. In the server library's words, "team_key" is a
// machine's or the dashboard's key, and "_" is a caller with no kind, which here means the admin's
// session. A route lets in only "_" by default, and a kind that it doesn't list gets 401.
pub const keys_only: [auth.Kind] = ["team_key"]
pub const sessions_and_keys: [auth.Kind] = ["_", "team_key"]

// What a key is for. Each use is a team in server/api_keys, so a key outlasts the admin who made
// it.
pub type KeyUse = machine | dashboard
pub KeyUse is Json

fn has_key_for(caller: SignedIn<Text>, use: KeyUse) -> Bool {
  api_keys.team_of(database.members(), caller) == use.name
}

// A benchmark machine, which may upload shards.
pub check Machine { pub readonly signed_in: SignedIn<Text> }

pub Machine is verbs.Caller<Text> {
  checks = ["machine key"]

  fn admit(take by: SignedIn<Text>, _given: (), edit _tx: NoDatabase) -> Machine {
    if not has_key_for(by, :machine) { fail error.forbidden("this needs a machine's key") }
    Machine { signed_in: by }
  }
}

// The dashboard or the admin, who may read runs and verdicts.
pub check Viewer {}

pub Viewer is verbs.Caller<Text> {
  checks = ["dashboard key or admin"]
  may_write = false

  fn admit(take by: SignedIn<Text>, _given: (), edit _tx: NoDatabase) -> Viewer {
    if by.role >= admin_role or has_key_for(by, :dashboard) { return Viewer {} }
    fail error.forbidden("this needs a dashboard's key")
  }
}
