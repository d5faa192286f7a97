// Uploading shards, and the forms that are refused.
import server/scenarios { TestClient, power_loss, start }
import ./lab { Form, is_bad_field, send, send_file, send_parts, with_lab }

with scenarios

test "a run is complete once each of its shards has arrived, even across a power loss" {
  with_lab(it => {
    for shard in ["3", "1", "3"] {
      expect send(it.machine, Form { shard, shard_count: "3" }).json_at("is_run_complete")
        == "false"
    }

    power_loss()
    start([])
    expect send(it.machine, Form { shard: "2", shard_count: "3" }).json_at("is_run_complete")
      == "true"
  })
}

test "a shard has to agree with its run about the class and the count" {
  with_lab(it => {
    expect send(it.machine, Form { shard_count: "2" }).status() == 200

    other_class = send(it.machine, Form { shard: "2", shard_count: "2", machine_class: "x86" })
    expect other_class.status() == 409 and other_class.text_at("error") == "other_machine_class"
    other_count = send(it.machine, Form { shard_count: "1" })
    expect other_count.status() == 409 and other_count.text_at("error") == "other_shard_count"
  })
}

test "a machine is told what became of its attempt" {
  with_lab(it => {
    expect send(it.machine, Form { attempt: "2" }).text_at("outcome") == "stored"
    expect send(it.machine, Form { attempt: "2" }).text_at("outcome") == "repeated"
    expect send(it.machine, Form { attempt: "1", rows: "sort,5" }).text_at("outcome")
      == "superseded"
    expect send(it.machine, Form { attempt: "2", rows: "sort,5" }).text_at("error")
      == "other_results"
    expect send(it.machine, Form { attempt: "10", rows: "sort,5" }).text_at("outcome") == "stored"
  })
}

test "a bad field is refused by name" {
  with_lab(it => {
    cases: List<(Text, Form)> = [
      ("run_id", Form { run_id: "" }),
      ("run_id", Form { run_id: ".." }),
      ("run_id", Form { run_id: "a/b" }),
      ("run_id", Form { run_id: "r".repeat(129) }),
      ("machine_class", Form { machine_class: "arm 64" }),
      ("shard", Form { shard: "0" }),
      ("shard", Form { shard: "3", shard_count: "2" }),
      ("shard", Form { shard: "one" }),
      ("shard_count", Form { shard_count: "0" }),
      ("shard_count", Form { shard_count: "1001" }),
      ("attempt", Form { attempt: "-1" }),
      ("attempt", Form { attempt: "9223372036854775808" }),
      ("nanoseconds", Form { rows: "sort,fast" }),
    ]

    for (field, form) in cases { expect is_bad_field(send(it.machine, form), field) }

    file = multipart.Part.file("results", "results.csv", "text/csv", "benchmark,nanoseconds\n")
    expect send_parts(it.machine, [file]).text_at("field") == "run_id"
    expect send_parts(it.machine, [:field("shard", "1")]).text_at("field") == "results"
    expect send_parts(it.machine, [file, file]).status() == 413
    expect it.machine.post("/shards", `{"run_id":"r1"}`).status() == 415
  })
}

test "a form may have its file first, a byte order mark and an extra field, but no field twice" {
  with_lab(it => {
    parts: List<multipart.Part> = [
      :file("results", "results.csv", "text/csv", "\u{feff}benchmark,nanoseconds\nsort,100\n"),
      :field("machine_class", "arm"),
      :field("shard", "1"),
      :field("shard_count", "1"),
      :field("attempt", "1"),
    ]

    extra = send_parts(it.machine, parts + [:field("run_id", "r1"), :field("host", "rack 7")])
    expect extra.text_at("outcome") == "stored"
    expect it.viewer.get("/runs/r1/shards/1").json_at("results.sort.time_ns") == "100.000"

    twice = send_parts(it.machine, parts + [:field("run_id", "r2"), :field("shard", "1")])
    expect is_bad_field(twice, "shard") and it.viewer.get("/runs/r2").status() == 404
  })
}

test "a refused upload leaves nothing behind" {
  with_lab(it => {
    expect send(it.machine, Form { rows: "sort,1\nhash,oops" }).status() == 400

    // This form ends after its file's last row, without the closing boundary.
    whole = multipart.encode([
      :field("run_id", "r1"),
      :field("machine_class", "arm"),
      :field("shard", "1"),
      :field("shard_count", "1"),
      :field("attempt", "1"),
      :file("results", "results.csv", "text/csv", "benchmark,nanoseconds\nsort,100\n"),
    ]) catch _ {
      panic("the form can be encoded")
    }

    sender = it.machine.with_header("content-type", whole.content_type)
    end = whole.body.find_bytes("sort,100\n") else panic("the form has that row")
    expect sender.call_with_bytes("POST", "/shards", whole.body[..end + 9]).status() == 400

    expect it.admin.get("/runs").int_at("runs.size") == 0
    expect sender.call_with_bytes("POST", "/shards", whole.body).status() == 200
  })
}

fn expect_cut_off(machine: TestClient, form: Form, file: Str) {
  reply = send_file(machine, form, file)
  expect reply.status() == 400 and reply.text_at("error") == "bad_request"
  expect reply.contains("may have been cut off") and reply.contains("must end in a line break")
}

test "a file that was cut off inside a line is refused, and the whole one is then stored" {
  with_lab(it => {
    (form, header) = (Form { run_id: "mon" }, "benchmark,nanoseconds")
    for file in ["{header}\nsort,12", "{header}\nsort,123456\r", "{header}"] {
      expect_cut_off(it.machine, form, file)
      expect it.admin.get("/runs/mon").status() == 404
    }

    expect send_file(it.machine, form, "{header}\nsort,123456\r\n").text_at("outcome") == "stored"
    expect_cut_off(it.machine, Form { ..form, attempt: "2" }, "{header}\nsort,12")
    expect it.admin.get("/runs/mon/shards/1").body
      == `{"attempt":1,"results":{"sort":{"time_ns":123456.000,"spread_ns":0.000}}}`
  })
}
