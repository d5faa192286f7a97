// Reading runs, shards and verdicts, and the list of runs in pages.
import server/scenarios { Reply, kill, set_disk_fault, start, wait }
import ./lab { Form, Lab, is_bad_field, send, with_lab }

with scenarios

test "the dashboard sees which shards are missing, and each shard's highest attempt" {
  with_lab(it => {
    it.upload(Form { shard: "2", shard_count: "3", attempt: "2", rows: "a,12\na,10.5" })
    _ = send(it.machine, Form { shard: "2", shard_count: "3", attempt: "1", rows: "b,1" })

    expect it.viewer.get("/runs/r1").json_at("missing_shards") == "[1,3]"
    expect it.viewer.get("/runs/r1/shards/2").body
      == `{"attempt":2,"results":{"a":{"time_ns":10.500,"spread_ns":1.500}}}`
    expect it.viewer.get("/runs/r1/shards/1").status() == 404
    expect it.viewer.get("/runs/r2").status() == 404
  })
}

test "the dashboard reads each benchmark's verdict, or just the flagged ones" {
  with_lab(it => {
    it.upload(Form { run_id: "a", rows: "sort,100\nsort,104\nhash,50\ngone,1" })
    it.upload(Form { run_id: "b", shard_count: "2", rows: "sort,120\nsort,121" })
    early = it.viewer.get("/runs/b/verdicts")
    expect early.status() == 409 and early.text_at("error") == "incomplete"
    expect it.viewer.get("/runs/c/verdicts").status() == 404

    it.upload(Form { run_id: "b", shard: "2", shard_count: "2", rows: "new,7\nhash,49" })
    wait(1s)
    all = it.viewer.get("/runs/b/verdicts")
    expect all.text_at("comparison.baseline_run_id") == "a" and all.int_at("verdicts.size") == 4
    expect all.json_at("verdicts.0")
      == `{"benchmark":"gone","verdict":"removed","baseline":{"time_ns":1.000,"spread_ns":0.000}}`
    expect all.text_at("verdicts.1.verdict") == "passed"
    expect all.json_at("verdicts.1.slowdown_ns") == "-1.000"
    expect all.json_at("verdicts.2")
      == `{"benchmark":"new","verdict":"added","run":{"time_ns":7.000,"spread_ns":0.000}}`

    expect it.viewer.get("/runs/b/verdicts?only_flagged=true").json_at("verdicts")
      == `[{"benchmark":"sort","verdict":"flagged","run":{"time_ns":120.000,"spread_ns":1.000},`
        + `"baseline":{"time_ns":100.000,"spread_ns":4.000},`
        + `"slowdown_ns":20.000,"noise_band_ns":4.000}]`
  })
}

test "names that differ only in case or in spaces are different benchmarks" {
  with_lab(it => {
    it.upload_runs(["sort,100", "sort,100\nSort,200\n sort,200\nsort ,200"])
    expect it.list().is_empty()
    reply = it.viewer.get("/runs/r2/verdicts")
    shown = List.filled_by(reply.int_at("verdicts.size"), i => {
      "{reply.text_at("verdicts.{i}.benchmark")}: {reply.text_at("verdicts.{i}.verdict")}"
    })

    expect shown == [" sort: added", "Sort: added", "sort: passed", "sort : added"]
  })
}

test "while a retry is being compared, the dashboard doesn't get the old verdicts" {
  with_lab(it => {
    it.upload(Form { run_id: "a", rows: "sort,100" })
    it.upload(Form { run_id: "b", rows: "sort,100" })
    wait(1s)
    expect it.admin.get("/runs/b/verdicts").text_at("verdicts.0.verdict") == "passed"

    set_disk_fault(:slow(5s))
    expect send(it.machine, Form { run_id: "b", attempt: "2", rows: "sort,200" }).status() == 200
    expect it.admin.get("/runs/b").text_at("status") == "comparing"
    expect it.admin.get("/runs/b/verdicts").text_at("error") == "comparing"

    set_disk_fault(:ok)
    wait(1m)
    expect it.admin.get("/runs/b/verdicts").text_at("verdicts.0.verdict") == "flagged"
  })
}

// Gets a page of the class's runs, or of all runs if that's empty.
fn Lab.page(self, class: Str, from: Str, limit: Int = 2) -> Reply {
  @viewer.get("/runs?machine_class={class}&limit={limit}&from={from.percent_encode()}")
}

fn ids_in(page: Reply) -> List<Text> {
  List.filled_by(page.int_at("runs.size"), i => page.text_at("runs.{i}.run_id"))
}

test "runs are listed newest first, in pages, for one class or for all" {
  with_lab(it => {
    for (run_id, machine_class) in [("b", "arm"), ("c", "arm64"), ("a", "arm")] {
      it.upload(Form { run_id, machine_class })
    }

    first = it.admin.get("/runs?limit=2")
    expect first.text_at("runs.0.run_id") == "a" and first.text_at("runs.1.run_id") == "c"
    second = it.admin.get("/runs?limit=2&from={first.text_at("next")}")
    expect second.text_at("runs.0.run_id") == "b" and second.json_at("next") == "null"

    arm = it.admin.get("/runs?machine_class=arm")
    expect arm.int_at("runs.size") == 2 and arm.text_at("runs.1.run_id") == "b"
  })
}

test "a page has 50 runs, or a limit of 1 to 200, and its next works in any list with that run" {
  with_lab(it => {
    for i in 1..=51 {
      it.upload(Form { run_id: "r{i}", machine_class: if i % 2 == 1 { "arm" } else { "x86" } })
    }

    first = it.viewer.get("/runs")
    expect ids_in(first) == List.filled_by(50, i => "r{51 - i}")
    second = it.viewer.get("/runs?from={first.text_at("next")}")
    expect ids_in(second) == ["r1"] and second.json_at("next") == "null"
    expect ids_in(it.viewer.get("/runs?limit=200")) == ids_in(first) + ids_in(second)
    for limit in [0, 201] {
      expect is_bad_field(it.viewer.get("/runs?limit={limit}"), "limit")
    }

    arm = it.viewer.get("/runs?machine_class=arm&limit=2")
    expect ids_in(arm) == ["r51", "r49"]
    expect ids_in(it.viewer.get("/runs?limit=3&from={arm.text_at("next")}"))
      == ["r48", "r47", "r46"]
  })
}

test "a page's next outlasts a new run and a restart, and junk in its place is refused" {
  class = each("arm", "")
  with_lab(it => {
    it.upload_runs(List.filled(5, "sort,100"))
    first = it.page(class, from: "")
    expect ids_in(first) == ["r5", "r4"]

    it.upload(Form { run_id: "r6" })
    kill()
    start([])
    second = it.page(class, first.text_at("next"))
    expect ids_in(second) == ["r3", "r2"]
    third = it.page(class, second.text_at("next"))
    expect ids_in(third) == ["r1"] and third.json_at("next") == "null"

    for junk in ["junk", "!"] { expect is_bad_field(it.page(class, junk), "from") }
    for bytes in ["%ff", "%"] {
      expect is_bad_field(it.viewer.get("/runs?from={bytes}"), "from")
    }
  })
}

type Position = Int where 0 <= it < 16
type Limit = Int where 1 <= it <= 4
type Printable = u8 where 32 <= it < 127
type Slip = cut(Position) | drop(Position) | add(Position, Printable) | change(Position, Printable)

fn Slip.mangle(self, next: Str) -> Text {
  match self {
    :cut(at) => copy next[..1 + at % next.size]
    :drop(at) => "{next[..at % next.size]}{next[at % next.size + 1..]}"
    :add(at, byte) => "{next.first_bytes(at)}{Char(byte)}{next[min(at, next.size)..]}"
    :change(at, byte) => "{next[..at % next.size]}{Char(byte)}{next[at % next.size + 1..]}"
  }
}

// Some of these begin with others, or look like a run's place in the order.
const run_ids: [Str] = ["r1", "r10", "1", "r2", "2", "r:1", "3-r1", "r100"]

test "following next gives each run once, and one that's mangled or another class's is refused" (
  is_arm: [Bool; 8],
  limit: Limit,
  slips: [Slip; 4],
) {
  set_time_limit(5m)
  runs = List.filled_by(8, i => Form {
    run_id: run_ids[i],
    machine_class: if is_arm[i] { "arm" } else { "arm64" },
  })

  with_lab(it => {
    for run in runs { it.upload(run) }
    for (class, other_class) in [("arm", "arm64"), ("arm64", "arm"), ("", "x86")] {
      var page = it.page(class, "", limit), seen = ids_in(page)
      while page.json_at("next") != "null" {
        next = page.text_at("next")
        for mangled in slips.map(slip => slip.mangle(next)).filter(text => text != next) {
          expect is_bad_field(it.page(class, mangled), "from")
        }

        expect is_bad_field(it.page(other_class, next), "from")
        expect ids_in(page).size == limit
        page = it.page(class, next, limit)
        expect not ids_in(page).is_empty()
        seen += ids_in(page)
      }

      listed = runs.filter(run => class == "" or run.machine_class == class)
      expect seen == listed.reversed().map(run => run.run_id)
    }
  })
}
