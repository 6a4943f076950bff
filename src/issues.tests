import server/scenarios { anonymous, kill, start }
import ./scene { bearer, new_issue, with_server, writer }

with scenarios

test "only a writer starts an issue, and its sizes can't be negative" {
  with_server(() => {
    form = `{"title":"Week 1","limit_bytes":5000,"reserved_bytes":100}`
    expect writer().post("/issues", form).int_at("limit_bytes") == 5000
    expect writer().post("/issues", form.replace("100", "-1")).status() == 400
    expect anonymous().post("/issues", form).status() == 401
    expect bearer("eve", "a-guess").post("/issues", form).status() == 401
  })
}

test "an edit keeps the fields that it leaves out, and survives a crash" {
  with_server(() => {
    issue = new_issue()
    expect writer().patch(issue, `{"limit_bytes":9000}`).status() == 200
    expect writer().patch(issue, `{"title":""}`).status() == 400
    kill()
    start([])
    shown = writer().get(issue)
    expect shown.int_at("limit_bytes") == 9000 and shown.text_at("title") == "Week 1"
    expect writer().delete(issue).status() == 204
    expect writer().get(issue).status() == 404
  })
}

test "issues are listed in pages, newest first" {
  with_server(() => {
    for week in 1..=3 { _ = new_issue(title: "Week {week}") }
    first = writer().get("/issues?limit=2")
    expect first.int_at("issues.size") == 2 and first.text_at("issues.0.title") == "Week 3"
    second = writer().get("/issues?limit=2&from={first.text_at("next")}")
    expect second.text_at("issues.0.title") == "Week 1" and second.json_at("next") == "null"
  })
}

test "a page has 50 issues, unless 1 to 200 are asked for" {
  with_server(() => {
    for week in 1..=51 { _ = new_issue(title: "Week {week}") }
    first = writer().get("/issues")
    expect first.int_at("issues.size") == 50 and first.text_at("issues.0.title") == "Week 51"
    last = writer().get("/issues?from={first.text_at("next")}")
    expect last.int_at("issues.size") == 1 and last.text_at("issues.0.title") == "Week 1"
    expect last.json_at("next") == "null"

    expect writer().get("/issues?limit=200").int_at("issues.size") == 51
    for limit in [0, 201] { expect writer().get("/issues?limit={limit}").status() == 400 }
  })
}
