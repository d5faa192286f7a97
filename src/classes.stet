// The routes for a machine class's open regressions, and for accepting them.
import error
import json { Json }
import system
import server/http { Request, Response, Staff }
import server/verbs { Verbs }
import ./acceptances
import ./access { sessions_and_keys, Viewer }
import ./regression_list { list_view }
import ./state { database, Acceptance, Accepted, MachineClass, Reason, RunId, State }
import ./track_job
import ./verdicts { Floor }

const max_accepted = 1_000

// This holds the largest acceptance, even if it writes each character as an escape such as \u0041.
const max_acceptance_bytes = 4 << 20

pub fn add_routes(edit router: http.Router<Text>, floor: Floor) {
  // Nothing limits how long the two lists get, so they may use what memory the server has.
  router.with(http.Options { caller_kinds: sessions_and_keys, memory: system.no_limit }, group => {
    group.read(
      "GET /classes/:machine_class/regressions",
      (_: Viewer, request: Request, machine_class: MachineClass) => {
        database.read(request, state => http.json_of(200, list_view(state, machine_class, floor)))
      },
    )

    group.read("GET /classes/:machine_class/acceptances", list_acceptances)
  })

  // These let keys get as far as the check for the admin, so that they're refused with 403.
  options = http.Options { caller_kinds: sessions_and_keys, max_body: max_acceptance_bytes }
  router.with(options, group => {
    group.write("DELETE /classes/:machine_class/acceptances/:id", undo)
    group.write(
      "POST /classes/:machine_class/acceptances",
      (
        admin: Staff<Text>,
        request: Request,
        machine_class: MachineClass,
        raw: http.Later<json.Doc>,
        body: http.Later<NewAcceptance>,
      ) => {
        new = body.read()
        check_times_are_numbers(raw.read())
        accept(admin, request, machine_class, new, floor)
      },
    )
  })
}

type AcceptedList = List<Accepted>
  where 1 <= it.size <= max_accepted and Set.of(it.map(each => each.benchmark)).size == it.size,
    "must be 1 to 1,000 different benchmarks"

data NewAcceptance is Json { reason: Reason, regressions: AcceptedList }
data Receipt is Json { id: Text }

// A Decimal would also be read from a string.
fn check_times_are_numbers(body: json.Doc) {
  for entry in body.at("regressions").items() { _ = entry.at("time_ns").float() }
}

fn accept(
  admin: Staff<Text>,
  request: Request,
  class: MachineClass,
  new: NewAcceptance,
  floor: Floor,
) -> Response {
  database.write(request, admin, (state, tx) => {
    id = tx.new_id()
    made = Acceptance { accepted_at: tx.now, reason: new.reason, regressions: new.regressions }
    acceptances.accept(edit state, class, id, made, floor) catch refusal {
      fail match refusal {
        :comparing => regression_list.comparing()
        :not_open => error.conflict("a regression doesn't match the current list", code: "not_open")
      }
    }

    http.json_of(201, Receipt { id })
  })
}

data AcceptanceView is Json {
  id: Text,
  accepted_at: Moment,
  reason: Reason,
  regressions: List<Accepted>,
}

data AcceptancesView is Json { acceptances: List<AcceptanceView> }

fn list_acceptances(_: Viewer, request: Request, machine_class: MachineClass) -> Response {
  database.read(request, state => {
    views = state.acceptances.all().under(machine_class).reversed().map(row => {
      Acceptance { accepted_at, reason, regressions: accepted } = row.value()
      AcceptanceView { id: row.key().1, accepted_at, reason, regressions: accepted }
    })

    http.json_of(200, AcceptancesView { acceptances: views })
  })
}

fn undo(admin: Staff<Text>, request: Request, machine_class: MachineClass, id: Str) -> Response {
  response = database.write(request, admin, (state, _) => {
    if not acceptances.undo(edit state, machine_class, id) { fail error.not_found() }
    http.empty(204)
  })

  track_job.enqueue(machine_class)
  response
}
