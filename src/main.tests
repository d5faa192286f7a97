// These tests run the real server on a simulated network, disk and clock.
import multipart
import server/scenarios { anonymous, power_loss, start }
import ./lab { Form, log_in, send, send_parts }

with scenarios

fn with_server(scene: fn()) { scenarios.run(main, settings: lab.admin_settings, scene) }

test "a run is complete once each of its shards has arrived, even across a power loss" {
  with_server(() => {
    admin = log_in()
    for shard in ["3", "1", "3"] {
      expect send(admin, Form { shard, shard_count: "3" }).json_at("is_run_complete") == "false"
    }

    power_loss()
    start([])
    expect send(admin, Form { shard: "2", shard_count: "3" }).json_at("is_run_complete") == "true"
  })
}

test "a shard has to agree with its run about the class and the count" {
  with_server(() => {
    admin = log_in()
    expect send(admin, Form { shard_count: "2" }).status() == 200

    other_class = send(admin, Form { shard: "2", shard_count: "2", machine_class: "x86" })
    expect other_class.status() == 409 and other_class.text_at("error") == "other_machine_class"
    other_count = send(admin, Form { shard_count: "1" })
    expect other_count.status() == 409 and other_count.text_at("error") == "other_shard_count"
  })
}

test "a machine is told what became of its attempt" {
  with_server(() => {
    admin = log_in()
    expect send(admin, Form { attempt: "2" }).text_at("outcome") == "stored"
    expect send(admin, Form { attempt: "2" }).text_at("outcome") == "repeated"
    expect send(admin, Form { attempt: "1", rows: "sort,5" }).text_at("outcome") == "superseded"
    expect send(admin, Form { attempt: "2", rows: "sort,5" }).text_at("error") == "other_results"
    expect send(admin, Form { attempt: "10", rows: "sort,5" }).text_at("outcome") == "stored"
  })
}

test "a bad field is refused by name" {
  with_server(() => {
    admin = log_in()
    cases: List<(Text, Form)> = [
      ("run_id", Form { run_id: "" }),
      ("run_id", Form { run_id: ".." }),
      ("run_id", Form { run_id: "a/b" }),
      ("run_id", Form { run_id: "r".repeat(129) }),
      ("machine_class", Form { machine_class: "arm 64" }),
      ("shard", Form { shard: "0" }),
      ("shard", Form { shard: "3", shard_count: "2" }),
      ("shard", Form { shard: "one" }),
      ("shard_count", Form { shard_count: "0" }),
      ("shard_count", Form { shard_count: "1001" }),
      ("attempt", Form { attempt: "-1" }),
      ("attempt", Form { attempt: "9223372036854775808" }),
      ("nanoseconds", Form { rows: "sort,fast" }),
    ]

    for (field, form) in cases {
      reply = send(admin, form)
      expect reply.status() == 400 and reply.text_at("field") == field
    }

    file = multipart.Part.file("results", "results.csv", "text/csv", "benchmark,nanoseconds\n")
    expect send_parts(admin, [file]).text_at("field") == "run_id"
    expect send_parts(admin, [:field("shard", "1")]).text_at("field") == "results"
    expect send_parts(admin, [file, file]).status() == 413
    expect admin.post("/shards", `{"run_id":"r1"}`).status() == 415
  })
}

test "a stranger can't upload" {
  with_server(() => { expect send(anonymous(), Form {}).status() == 401 })
}
