// Runs whose shards share benchmarks, and the limit on how many different ones a run may have.
import json
import server/scenarios { TestClient, start, wait }
import ./lab { Form, is_refused, numbered_rows, with_lab }
import ./model

with scenarios

// Returns how many of a run's benchmarks have each verdict.
fn tally(viewer: TestClient, run_id: Str) -> Map<Text, Int> {
  reply = viewer.get("/runs/{run_id}/verdicts")
  expect reply.status() == 200
  var counts = Map<Text, Int>()
  for it in json.decode<List<model.Verdict>>(reply.json_at("verdicts")) {
    counts.increment(it.verdict)
  }

  counts
}

fn expect_over_limit(viewer: TestClient, run_ids: [Str]) {
  for run_id in run_ids {
    run = viewer.get("/runs/{run_id}")
    expect run.text_at("status") == "over_limit" and not run.contains("flagged_count")
    expect is_refused(viewer.get("/runs/{run_id}/verdicts"), "over_limit")
  }
}

test "a suite that's timed on 100 machines gets its verdicts, with the spread of them all" {
  set_time_limit(5m)
  with_lab(it => {
    for (run_id, time) in [("w1", 100), ("w2", 110)] {
      for shard in 1..=100 {
        first = if run_id == "w2" and shard == 100 { 125 } else { time }
        rows = "b1,{first}\n{numbered_rows(2, 502, time)}"
        it.upload(Form { run_id, shard: "{shard}", shard_count: "100", rows })
      }
    }

    wait(1s)
    reply = it.admin.get("/runs/w2/verdicts")
    expect reply.status() == 200 and reply.text_at("comparison.baseline_run_id") == "w1"
    expect reply.int_at("verdicts.size") == 501 and reply.int_at("comparison.flagged_count") == 500
    b1 = json.decode<model.Verdict>(reply.json_at("verdicts.0"))
    expect b1.benchmark == "b1" and b1.verdict == "passed"
    expect b1.slowdown_ns == 10 and b1.noise_band_ns == 15
  })
}

test "a run whose shards overlap may have 50,000 different benchmarks" {
  set_time_limit(5m)
  with_lab(it => {
    it.upload(Form { shard_count: "2", rows: numbered_rows(1, 30_001, 100) })
    it.upload(Form { shard: "2", shard_count: "2", rows: numbered_rows(20_001, 50_001, 100) })

    wait(1s)
    expect it.admin.get("/runs/r1").text_at("status") == "compared"
    expect tally(it.admin, "r1") == Map.of_pairs([("added", 50_000)])
  })
}

test "a run that's over the limit, and the run after it, are compared once a retry makes it fit" {
  set_time_limit(5m)
  with_lab(it => {
    first = Form { run_id: "a", shard_count: "2", rows: numbered_rows(0, 25_000, 100) }
    second = Form { ..first, shard: "2", rows: numbered_rows(25_000, 50_001, 100) }
    for form in [first, second, Form { run_id: "b", rows: "b0,200" }, Form { run_id: "c" }] {
      it.upload(form)
    }

    wait(1m)
    expect it.admin.get("/runs/c").text_at("status") == "compared"
    expect_over_limit(it.admin, ["a", "b"])

    it.upload(Form { ..first, attempt: "2", rows: numbered_rows(0, 24_999, 100) })
    wait(1s)
    expect it.admin.get("/runs/a").text_at("status") == "compared"
    expect it.admin.get("/runs/b").int_at("comparison.flagged_count") == 1
  })
}

test "one different benchmark too many puts a run and the next over the limit, while it's listed" {
  set_time_limit(5m)
  with_lab(it => {
    first = Form { run_id: "big", shard_count: "2", rows: numbered_rows(1, 30_001, 100) }
    second = Form { ..first, shard: "2", rows: numbered_rows(20_001, 50_002, 100) }
    next = Form { run_id: "next", rows: "b1,110" }
    last = Form { run_id: "last", rows: "b1,120" }
    for form in [first, second, next, last] { it.upload(form) }

    wait(1s)
    expect_over_limit(it.admin, ["big", "next"])
    expect it.admin.get("/runs/last").text_at("comparison.baseline_run_id") == "next"
    expect tally(it.admin, "last") == Map.of_pairs([("flagged", 1)])
    start([])
    expect_over_limit(it.admin, ["big", "next"])

    it.upload(Form { ..second, attempt: "2", rows: numbered_rows(20_001, 50_001, 100) })
    wait(1s)
    expect tally(it.admin, "big") == Map.of_pairs([("added", 50_000)])
    expect tally(it.admin, "next") == Map.of_pairs([("flagged", 1), ("removed", 49_999)])

    // This has as many names as the attempt that it replaces.
    it.upload(Form { ..second, attempt: "3", rows: numbered_rows(20_002, 50_002, 100) })
    wait(1s)
    expect_over_limit(it.admin, ["big", "next"])
  })
}
