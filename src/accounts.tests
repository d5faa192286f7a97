// The admin's sessions and password, and who is let in after any series of starts.
import server/scenarios {
  TestClient, anonymous, kill, power_loss, send_sigterm, set_disk_fault, start, wait,
}
import ./lab { Form, entries_of, holder_of, send, try_login, with_lab, with_server }

with scenarios

test "logging out ends that session for good, and no other session or key" {
  with_lab(it => {
    elsewhere = lab.log_in()
    for other in [anonymous(), it.machine, it.viewer] {
      expect other.post("/logout", "").status() == 401
    }

    expect it.admin.post("/logout", "").status() == 204
    if each(false, true) {
      power_loss()
      start([])
    }

    expect it.admin.get("/runs").status() == 401 and it.admin.get("/keys/machine").status() == 401
    expect it.admin.post("/keys/machine", `{"label":"late"}`).status() == 401
    expect elsewhere.get("/keys/machine").int_at("keys.size") == 1
    expect send(it.machine, Form {}).status() == 200 and it.viewer.get("/runs").status() == 200
  })
}

test "the admin can change their password, and the keys go on working" {
  with_lab(it => {
    change = `{"password":"a long password","new_password":"another long one"}`
    expect it.admin.post("/password", change).status() == 200
    expect it.admin.get("/keys/machine").status() == 401
    expect try_login("admin", "another long one").status() == 200
    expect send(it.machine, Form {}).status() == 200
  })
}

fn expect_shut_out(session: TestClient) {
  expect session.get("/runs").status() == 401 and session.get("/keys/machine").status() == 401
  for password in ["a long password", "the thief's own"] {
    reply = try_login("admin", password)
    expect reply.status() == 401 and reply.text_at("error") == "bad_password"
  }
}

test "starting with a new admin shuts out a stolen login for good, and leaves the keys" {
  with_lab(it => {
    created = it.admin.post("/keys/machine", `{"label":"rack 7"}`)
    rack = holder_of(created, "rack")
    change = `{"password":"a long password","new_password":"the thief's own"}`
    expect it.admin.post("/password", change).status() == 200
    thief = lab.log_in("admin", "the thief's own")

    start(["ADMIN_NAME=second", "ADMIN_PASSWORD=another long one"])
    expect_shut_out(thief)
    expect send(rack, Form {}).status() == 200
    second = lab.log_in("second", "another long one")
    expect second.get("/keys/machine").text_at("keys.1.id") == created.text_at("id")
    expect second.delete("/keys/machine/{created.text_at("id")}").status() == 204
    expect send(rack, Form {}).status() == 401

    // An empty setting counts as unset.
    for (name, password) in [("admin", "a long password"), ("third", ""), ("", "")] {
      start(["ADMIN_NAME={name}", "ADMIN_PASSWORD={password}"])
      expect second.get("/runs").status() == 200
      expect_shut_out(thief)
    }
  })
}

test "an old admin's withdrawals and acceptances stay in force until the new one undoes them" {
  with_lab(it => {
    for class in ["a", "b"] {
      it.upload(Form { run_id: "{class}1", machine_class: class })
      it.upload(Form { run_id: "{class}2", machine_class: class, rows: "sort,130" })
    }

    it.withdraw("a2")
    id = it.accept([("sort", "b2", "130")], class: "b")

    start(["ADMIN_NAME=second"])
    second = lab.log_in("second")
    wait(1s)
    for class in ["a", "b"] {
      expect entries_of(second.get("/classes/{class}/regressions")).is_empty()
    }

    runs = second.get("/runs")
    expect runs.text_at("runs.2.run_id") == "a2" and runs.text_at("runs.2.status") == "withdrawn"
    expect second.get("/classes/b/acceptances").text_at("acceptances.0.id") == id

    expect lab.restore(second, "a2").status() == 204
    expect second.delete("/classes/b/acceptances/{id}").status() == 204
    wait(1s)
    for class in ["a", "b"] {
      expect entries_of(second.get("/classes/{class}/regressions"))
        == ["sort since {class}2: 130 in {class}2, from 100 in {class}1"]
    }
  })
}

type Person = admin | second | third

// A name's case doesn't matter.
type NameSetting = unset | plain(Person) | capitals(Person)

table PasswordSetting | text: Str          | is_good: Bool {
  usual               | "a long password"  | true
  other               | "another long one" | true
  short               | "short"            | false
  unset               | ""                 | false
}

type Event = nothing | change_password | power_loss | wait_a_day

// A start with these settings, and what follows it.
data Round { name: NameSetting, password: PasswordSetting, then: Event }

data Account { password: Text, session: TestClient }

// A model of the admins: everyone who has ever been added, and the one who isn't shut out.
data Admins { accounts: Map<Person, Account>, current: Person }

fn Admins.start(edit self, name: NameSetting, password: PasswordSetting) {
  text = match name {
    :unset => ""
    :plain(person) => "{person.name}"
    :capitals(person) => person.name.upper_ascii()
  }

  start(["ADMIN_NAME={text}", "ADMIN_PASSWORD={password.text}"])
  if name is :plain(person) | :capitals(person) and password.is_good and not @accounts.has(person) {
    session = lab.log_in(person.name, password.text)
    @accounts[person] = Account { password: password.text, session }
    @current = person
  }
}

fn Admins.change_password(edit self) {
  edit account = @accounts.get(@current) else panic("the current admin was added")
  changed = "{account.password}!"
  change = `{"password":"OLD","new_password":"NEW"}`
  body = change.replace("OLD", account.password).replace("NEW", changed)
  expect account.session.post("/password", body).status() == 200
  account = Account { password: changed, session: lab.log_in(@current.name, changed) }
}

fn Admins.expect_only_current_gets_in(self) {
  for person, account in @accounts {
    status = if person == @current { 200 } else { 401 }
    expect account.session.get("/runs").status() == status
    expect account.session.get("/keys/machine").status() == status

    login = try_login(person.name, account.password)
    expect login.status() == status
    if person != @current { expect login.text_at("error") == "bad_password" }
  }
}

test "only the admin who was added last gets in, and keys outlast their maker" (
  rounds: [Round; 12],
) {
  set_time_limit(5m)
  with_lab(it => {
    first = Account { password: "a long password", session: it.admin }
    var admins = Admins { accounts: Map.of_pairs([(Person.admin, first)]), current: :admin }
    for round in rounds {
      admins.start(round.name, round.password)
      match round.then {
        :nothing => {}
        :change_password => admins.change_password()
        :power_loss => {
          power_loss()
          start([])
        }
        :wait_a_day => wait(24h)
      }

      admins.expect_only_current_gets_in()
      expect send(it.machine, Form {}).status() == 200
    }
  })
}

// This runs many times, with a crash, a power loss, a full disk or a failed sync at each write.
test "whatever fails during a start, the old admin is shut out just if the new one is in" {
  with_server(() => {
    first = lab.log_in()  // Making keys too would leave time for fewer faults.
    simulate(() => start(["ADMIN_NAME=second"]))

    is_replaced = try_login("second", "a long password").status() == 200
    expect first.get("/runs").status() == if is_replaced { 401 } else { 200 }
  })
}

test "a server whose disk is full still starts, and keeps its admin, however it was stopped" {
  with_lab(it => {
    set_disk_fault(:full)
    match each("sigterm", "kill", "power loss") {
      "sigterm" => send_sigterm()
      "kill" => kill()
      else => power_loss()
    }

    start([])
    expect it.admin.get("/runs").status() == 200
  })
}

test "an admin who is added under an odd spelling takes over too" {
  name = each(" second ", "Zoe\u{308}", "second@example.com", "a b", "n".repeat(1_000))
  with_lab(it => {
    start(["ADMIN_NAME={name}"])
    is_replaced = try_login(name, "a long password").status() == 200
    expect it.admin.get("/runs").status() == if is_replaced { 401 } else { 200 }
  })
}
