// The route by which a machine uploads a shard.
import error
import json { Json }
import multipart
import server/http { Request }
import server/verbs { Verbs }
import ./access { keys_only, Machine }
import ./comparison_job
import ./overload
import ./results
import ./shards { Outcome, Refusal, Upload }
import ./state { database, MachineClass, RunId, ShardNumber }
import ./track_job

const max_upload_bytes = 32 << 20

pub fn add_routes(edit router: http.Router<Text>) {
  options = http.Options {
    max_body: max_upload_bytes,
    stream_body: true,
    time_limit: 10m,
    read_timeout: overload.max_silence,
    caller_kinds: keys_only,
  }

  router.with(options, group => group.write_stream("POST /shards", upload_shard))
}

data Receipt is Json { outcome: Outcome, is_run_complete: Bool }

// An upload can be sent any number of times, so it needs no idempotency key.
fn upload_shard(machine: Machine, edit out: http.Stream, request: Request) {
  upload = read_form(edit out, request)
  (receipt, due_ids) = database.change(machine.signed_in, (state, tx) => {
    (outcome, due) = shards.receive(edit state, upload, tx.now) catch refusal {
      fail error_for(refusal)
    }

    run = state.runs.get(upload.run_id) else panic("an upload starts its run")
    (Receipt { outcome, is_run_complete: run.is_complete() }, due)
  })

  for id in due_ids { comparison_job.enqueue(id) }

  // The tracks have to get past a run that has become complete, even if it's withdrawn.
  if receipt.outcome is :stored and receipt.is_run_complete {
    track_job.enqueue(upload.machine_class)
  }

  out.send(http.json_of(200, receipt))
}

fn error_for(refusal: Refusal) -> error.Error {
  match refusal {
    :other_machine_class =>
      error.conflict("the run is on another machine class", code: "other_machine_class")
    :other_shard_count =>
      error.conflict("the run has another count of shards", code: "other_shard_count")
    :other_results =>
      error.conflict("that attempt has already sent other results", code: "other_results")
  }
}

fn read_form(edit out: http.Stream, request: Request) -> Upload {
  var form = multipart.form(request.header("content-type"), max_files: 1)
  file = form.next_file(() => overload.next_chunk(edit out, request))
  if file?.field_name != "results" {
    fail error.with_field(error.bad_request("is needed, as a file"), "results")
  }

  shard_results =
    results.read_file(() => form.next_chunk(() => overload.next_chunk(edit out, request)))
  fields = form.finish()

  run_id = error.check_field("run_id", RunId.of(required(fields, "run_id")), identifier_rule)
  class = required(fields, "machine_class")
  machine_class = error.check_field("machine_class", MachineClass.of(class), identifier_rule)
  shard_count = number_in(fields, "shard_count", 1, state.max_shards)
  shard = number_in(fields, "shard", 1, shard_count)
  attempt = number_in(fields, "attempt", 0, Int.max_value())
  Upload { run_id, machine_class, shard, shard_count, attempt, results: shard_results }
}

const identifier_rule: Literal =
  "must be 1 to 128 letters, digits or any of . _ - : and not begin with a dot"

fn required(fields: multipart.Fields, name: Str) -> Str {
  error.check_field(name, fields.get(name), "is needed")
}

fn number_in(fields: multipart.Fields, name: Str, low: Int, high: Int) -> Int {
  claim if succeeds { low <= result <= high }

  if required(fields, name).to_int() is some(number) and low <= number <= high { return number }
  fail error.with_field(error.bad_request("must be a whole number from {low} to {high}"), name)
}
