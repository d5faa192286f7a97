// Making, listing and revoking keys.
import tasks
import server/scenarios { checkpoint, count_writes_containing, wait }
import ./lab { Form, holder_of, log_in, send, with_lab, with_server }

with scenarios

test "only the admin manages keys, and a revoked key stops working" {
  with_lab(it => {
    created = it.admin.post("/keys/machine", `{"label":"rack 7"}`)
    (rack, id) = (holder_of(created, "rack"), created.text_at("id"))
    for other in [rack, it.viewer] {
      expect other.post("/keys/machine", `{"label":"mine"}`).status() == 401
      expect other.get("/keys/machine").status() == 401
      expect other.delete("/keys/machine/{id}").status() == 401
    }

    listed = it.admin.get("/keys/machine")  // The first is that of the lab's own machine.
    expect listed.int_at("keys.size") == 2 and listed.text_at("keys.1.label") == "rack 7"
    expect not listed.contains(created.text_at("key"))

    expect send(rack, Form {}).status() == 200
    expect it.admin.delete("/keys/machine/{id}").status() == 204
    expect send(rack, Form {}).status() == 401
  })
}

// The shorter upload ends before the server looks at the key again, so only its save can notice.
// The server library cuts the longer one off, and words that as it does any write that it stops.
test "an upload stores nothing if its key is revoked while it's arriving" {
  (duration, status) = each((10s, 401), (2m, 504))
  with_lab(it => {
    created = it.admin.post("/keys/machine", `{"label":"rack 7"}`)
    revoked = holder_of(created, "revoked")
    rows = "sort,100\n".repeat(1_000)

    (refused, accepted, _) = tasks.all(
      () => send(revoked.with_slow_body(duration).with_timeout(5m), Form { run_id: "a", rows }),
      () => send(it.machine.with_slow_body(duration).with_timeout(5m), Form { run_id: "b", rows }),
      () => {
        wait(5s)
        expect it.admin.delete("/keys/machine/{created.text_at("id")}").status() == 204
      },
    )

    expect refused.status() == status and it.admin.get("/runs/a").status() == 404
    expect send(revoked, Form { run_id: "a", rows }).status() == 401
    expect accepted.status() == 200 and it.admin.get("/runs/b").status() == 200
  })
}

test "an old session needs the password to make a key" {
  with_lab(it => {
    wait(11m)
    expect it.admin.post("/keys/machine", `{"label":"a"}`).status() == 403
    expect it.admin.post("/keys/machine", `{"label":"a","password":"a long password"}`).status()
      == 201
  })
}

// This logs in for itself, so that the login comes after the checkpoint.
test "no key or password is saved or logged" {
  with_server(() => {
    since = checkpoint()
    admin = log_in()
    created = admin.post("/keys/machine", `{"label":"rack seven","password":"a long password"}`)
    machine = holder_of(created, "machine")
    expect send(machine, Form {}).status() == 200
    expect send(machine, Form { shard: "0" }).status() == 400
      and machine.get("/runs").status() == 403
    wait(1m)

    expect count_writes_containing("rack seven") > 0
    for secret in [created.text_at("key"), "a long password"] {
      expect count_writes_containing(secret) == 0 and since.places_reached(secret).is_empty()
    }
  })
}
