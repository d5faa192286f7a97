// Who may use which route, and what the others can learn.
import server/access_test { Customer }
import server/request_search
import server/scenarios { TestClient, anonymous, wait }
import server/two_worlds
import ./lab { Form, Lab, holder_of, new_key, send, with_lab, with_server }

with scenarios

test "only a machine's key can upload" {
  with_lab(it => {
    forger = anonymous().with_header("authorization", "Bearer key_{"0".repeat(64)}")
    expect send(anonymous(), Form {}).status() == 401
    expect send(forger, Form {}).status() == 401
    expect send(it.admin, Form {}).status() == 401
    expect send(it.viewer, Form {}).status() == 403
    expect send(it.machine, Form {}).text_at("outcome") == "stored"
  })
}

test "only the dashboard and the admin can read" {
  with_lab(it => {
    _ = send(it.machine, Form {})
    wait(1s)
    for path in ["/runs", "/runs/r1", "/runs/r1/shards/1", "/runs/r1/verdicts"] {
      expect anonymous().get(path).status() == 401 and it.machine.get(path).status() == 403
      expect it.viewer.get(path).status() == 200 and it.admin.get(path).status() == 200
    }
  })
}

fn revoked_key(admin: TestClient, use: Str) -> TestClient {
  created = admin.post("/keys/{use}", `{"label":"spare"}`)
  expect admin.delete("/keys/{use}/{created.text_at("id")}").status() == 204
  holder_of(created, "revoked {use}")
}

// The whole lab shares its data, so a "customer" here is just a set of keys and a run.
fn set_up_lab(name: Str) -> Customer {
  Lab { admin, machine, viewer } = Lab.set_up()
  expect send(machine, Form { run_id: name, rows: "{name},100" }).status() == 200
  wait(1s)
  expect viewer.get("/runs/{name}/shards/1").status() == 200
  expect viewer.get("/runs/{name}/verdicts").status() == 200
  expect send(machine, Form { run_id: "{name}-slow", rows: "{name},130" }).status() == 200
  wait(1s)
  expect viewer.get("/classes/arm/regressions").status() == 200
  expect lab.accept(admin, [(name, "{name}-slow", "130")]).status() == 201
  expect viewer.get("/classes/arm/acceptances").status() == 200
  expect send(machine, Form { run_id: "{name}-bad" }).status() == 200
  expect lab.withdraw(admin, "{name}-bad").status() == 204

  Customer {
    people: [admin, viewer, machine],
    refused: [
      (machine, "/* except /shards /login /healthz"),
      (viewer, "/* except /runs/* /classes/* /login /healthz"),
      (viewer, "POST /runs/*"),
      (viewer, "DELETE /runs/*"),
      (viewer, "POST /classes/*"),
      (viewer, "DELETE /classes/*"),
      (admin, "/shards"),
      (anonymous(), "/* except /login /healthz"),
      (revoked_key(admin, "machine"), "/* except /login /healthz"),
      (revoked_key(admin, "dashboard"), "/* except /login /healthz"),
    ],
  }
}

// This and the next two tests find the routes for themselves, so they cover any that are added.
test "each kind of key is refused by every route but its own" {
  set_time_limit(5m)
  access_test.run(with_server, set_up_lab, [:shared("/*")])
}

test "no request breaks a rule or gets a 500" (seed: request_search.Seed) {
  set_time_limit(5m)

  // A new password would sign out the admin of the other set-up, so a scene tests that route.
  request_search.run(with_server, seed, set_up_lab, except: ["POST /password"])
}

// An upload is meant to tell a machine whether it's an exact repeat, as README.md says. So the
// scene sends the other kinds of upload itself, and the search leaves that route out.
test "a stranger or a machine can't tell what a run's timings are" {
  set_time_limit(5m)
  two_worlds.run(
    with_server,
    worlds => {
      Lab { admin, machine, viewer: _ } = Lab.set_up()
      nosy = new_key(admin, "machine")
      _ = send(machine, Form { run_id: "a", rows: "sort,100" })
      _ = worlds.secretly_either(
        owner: admin,
        outsiders: [nosy, anonymous()],
        () => send(machine, Form { run_id: "b", attempt: "2", rows: "sort,100" }),
        () => send(machine, Form { run_id: "b", attempt: "2", rows: "sort,200\nhash,1" }),
      )

      wait(1s)
      _ = send(nosy, Form { run_id: "b", attempt: "1" })
      _ = send(nosy, Form { run_id: "b", attempt: "2", rows: "sort,5" })
      _ = send(nosy, Form { run_id: "b", machine_class: "x86" })
      _ = send(nosy, Form { run_id: "c" })
      for outsider in [nosy, anonymous()] { _ = lab.accept(outsider, [("sort", "b", "200")]) }
      worlds.also_get(["/classes/arm/regressions", "/classes/arm/acceptances"])
      worlds.also_get(["/runs/b", "/runs/b/shards/1", "/runs/b/verdicts?only_flagged=true"])
    },
    except: ["POST /shards"],
  )
}
