// Reading the list of runs in pages.
import server/scenarios { Reply, kill, start }
import ./lab { Form, Lab, with_lab }

with scenarios

// Gets a page of the class's runs, or of all runs if that's empty.
fn Lab.page(self, class: Str, from: Str, limit: Int = 2) -> Reply {
  @viewer.get("/runs?machine_class={class}&limit={limit}&from={from.percent_encode()}")
}

fn ids_in(page: Reply) -> List<Text> {
  List.filled_by(page.int_at("runs.size"), i => page.text_at("runs.{i}.run_id"))
}

fn is_bad_from(reply: Reply) -> Bool { reply.status() == 400 and reply.text_at("field") == "from" }

test "a page's next outlasts a new run and a restart, and junk in its place is refused" {
  class = each("arm", "")
  with_lab(it => {
    it.upload_runs(List.filled(5, "sort,100"))
    first = it.page(class, from: "")
    expect ids_in(first) == ["r5", "r4"]

    it.upload(Form { run_id: "r6" })
    kill()
    start([])
    second = it.page(class, first.text_at("next"))
    expect ids_in(second) == ["r3", "r2"]
    third = it.page(class, second.text_at("next"))
    expect ids_in(third) == ["r1"] and third.json_at("next") == "null"

    for junk in ["junk", "!"] { expect is_bad_from(it.page(class, junk)) }
    for bytes in ["%ff", "%"] { expect is_bad_from(it.viewer.get("/runs?from={bytes}")) }
  })
}

type Position = Int where 0 <= it < 16
type Limit = Int where 1 <= it <= 4
type Printable = u8 where 32 <= it < 127
type Slip = cut(Position) | drop(Position) | add(Position, Printable) | change(Position, Printable)

fn Slip.mangle(self, next: Str) -> Text {
  match self {
    :cut(at) => copy next[..1 + at % next.size]
    :drop(at) => "{next[..at % next.size]}{next[at % next.size + 1..]}"
    :add(at, byte) => "{next.first_bytes(at)}{Char(byte)}{next[min(at, next.size)..]}"
    :change(at, byte) => "{next[..at % next.size]}{Char(byte)}{next[at % next.size + 1..]}"
  }
}

// Some of these begin with others, or look like a run's place in the order.
const run_ids: [Str] = ["r1", "r10", "1", "r2", "2", "r:1", "3-r1", "r100"]

test "following next gives each run once, and one that's mangled or another class's is refused" (
  is_arm: [Bool; 8],
  limit: Limit,
  slips: [Slip; 4],
) {
  set_time_limit(5m)
  runs = List.filled_by(8, i => Form {
    run_id: run_ids[i],
    machine_class: if is_arm[i] { "arm" } else { "arm64" },
  })

  with_lab(it => {
    for run in runs { it.upload(run) }
    for (class, other_class) in [("arm", "arm64"), ("arm64", "arm"), ("", "x86")] {
      var page = it.page(class, "", limit), seen = ids_in(page)
      while page.json_at("next") != "null" {
        next = page.text_at("next")
        for mangled in slips.map(slip => slip.mangle(next)).filter(text => text != next) {
          expect is_bad_from(it.page(class, mangled))
        }

        expect is_bad_from(it.page(other_class, next))
        expect ids_in(page).size == limit
        page = it.page(class, next, limit)
        expect not ids_in(page).is_empty()
        seen += ids_in(page)
      }

      listed = runs.filter(run => class == "" or run.machine_class == class)
      expect seen == listed.reversed().map(run => run.run_id)
    }
  })
}
