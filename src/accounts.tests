// Who is let in after any series of starts.
import server/scenarios { TestClient, kill, power_loss, send_sigterm, set_disk_fault, start, wait }
import ./lab { Form, new_key, send, try_login }
import ./main

with scenarios

type Person = admin | second | third

// A name's case doesn't matter.
type NameSetting = unset | plain(Person) | capitals(Person)

table PasswordSetting | text: Str          | is_good: Bool {
  usual               | "a long password"  | true
  other               | "another long one" | true
  short               | "short"            | false
  unset               | ""                 | false
}

type Event = nothing | change_password | power_loss | wait_a_day

// A start with these settings, and what follows it.
data Round { name: NameSetting, password: PasswordSetting, then: Event }

data Account { password: Text, session: TestClient }

// The ticket's rules: everyone who has ever been added, and the one who isn't shut out.
data Admins { accounts: Map<Person, Account>, current: Person }

fn Admins.start(edit self, name: NameSetting, password: PasswordSetting) {
  text = match name {
    :unset => ""
    :plain(person) => "{person.name}"
    :capitals(person) => person.name.upper_ascii()
  }

  start(["ADMIN_NAME={text}", "ADMIN_PASSWORD={password.text}"])
  if name is :plain(person) | :capitals(person) and password.is_good and not @accounts.has(person) {
    session = lab.log_in(person.name, password.text)
    @accounts[person] = Account { password: password.text, session }
    @current = person
  }
}

fn Admins.change_password(edit self) {
  edit account = @accounts.get(@current) else panic("the current admin was added")
  changed = "{account.password}!"
  change = `{"password":"OLD","new_password":"NEW"}`
  body = change.replace("OLD", account.password).replace("NEW", changed)
  expect account.session.post("/password", body).status() == 200
  account = Account { password: changed, session: lab.log_in(@current.name, changed) }
}

fn Admins.expect_only_current_gets_in(self) {
  for person, account in @accounts {
    status = if person == @current { 200 } else { 401 }
    expect account.session.get("/runs").status() == status
    expect account.session.get("/keys/machine").status() == status

    login = try_login(person.name, account.password)
    expect login.status() == status
    if person != @current { expect login.text_at("error") == "bad_password" }
  }
}

test "only the admin who was added last gets in, and keys outlast their maker" (
  rounds: [Round; 12],
) {
  set_time_limit(5m)
  scenarios.run(main.main, settings: lab.admin_settings, () => {
    first = Account { password: "a long password", session: lab.log_in() }
    machine = new_key(first.session, "machine")
    var admins = Admins { accounts: Map.of_pairs([(Person.admin, first)]), current: :admin }
    for round in rounds {
      admins.start(round.name, round.password)
      match round.then {
        :nothing => {}
        :change_password => admins.change_password()
        :power_loss => {
          power_loss()
          start([])
        }
        :wait_a_day => wait(24h)
      }

      admins.expect_only_current_gets_in()
      expect send(machine, Form {}).status() == 200
    }
  })
}

// This runs many times, with a crash, a power loss, a full disk or a failed sync at each write.
test "whatever fails during a start, the old admin is shut out just if the new one is in" {
  scenarios.run(main.main, settings: lab.admin_settings, () => {
    first = lab.log_in()
    simulate(() => start(["ADMIN_NAME=second"]))

    is_replaced = try_login("second", "a long password").status() == 200
    expect first.get("/runs").status() == if is_replaced { 401 } else { 200 }
  })
}

test "a server whose disk is full still starts, and keeps its admin, however it was stopped" {
  scenarios.run(main.main, settings: lab.admin_settings, () => {
    first = lab.log_in()
    set_disk_fault(:full)
    match each("sigterm", "kill", "power loss") {
      "sigterm" => send_sigterm()
      "kill" => kill()
      else => power_loss()
    }

    start([])
    expect first.get("/runs").status() == 200
  })
}

test "an admin who is added under an odd spelling takes over too" {
  name = each(" second ", "Zoe\u{308}", "second@example.com", "a b", "n".repeat(1_000))
  scenarios.run(main.main, settings: lab.admin_settings, () => {
    first = lab.log_in()
    start(["ADMIN_NAME={name}"])
    is_replaced = try_login(name, "a long password").status() == 200
    expect first.get("/runs").status() == if is_replaced { 401 } else { 200 }
  })
}
