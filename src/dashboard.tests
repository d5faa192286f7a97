// Reading the list of runs in pages. These run the real server, as src/main.tests does.
import server/scenarios { Reply, kill, start }
import ./lab { Form }
import ./scenes { Lab, with_lab }

with scenarios

// Gets a page of the class's runs, or of all runs if that's empty.
fn Lab.page(self, class: Str, from: Str, limit: Int = 2) -> Reply {
  @viewer.get("/runs?machine_class={class}&limit={limit}&from={from.percent_encode()}")
}

fn ids_in(page: Reply) -> List<Text> {
  List.filled_by(page.int_at("runs.size"), i => page.text_at("runs.{i}.run_id"))
}

fn is_bad_from(reply: Reply) -> Bool { reply.status() == 400 and reply.text_at("field") == "from" }

test "a page's next outlasts a new run and a restart, and junk in its place is refused" {
  class = each("arm", "")
  with_lab(it => {
    it.upload_runs(List.filled(5, "sort,100"))
    first = it.page(class, from: "")
    expect ids_in(first) == ["r5", "r4"]

    it.upload(Form { run_id: "r6" })
    kill()
    start([])
    second = it.page(class, first.text_at("next"))
    expect ids_in(second) == ["r3", "r2"]
    third = it.page(class, second.text_at("next"))
    expect ids_in(third) == ["r1"] and third.json_at("next") == "null"

    for junk in ["junk", "!"] { expect is_bad_from(it.page(class, junk)) }
    for bytes in ["%ff", "%"] { expect is_bad_from(it.viewer.get("/runs?from={bytes}")) }
  })
}
