import server/scenarios { anonymous, day, power_loss, start, wait }
import server/two_worlds
import ./scene {
  approve_issue, link_path, map_picture, new_issue, new_version, post_file, Sample, sample_issue,
  send_issue, sent_week, with_server, writer,
}

with scenarios

test "a link works from when its issue is sent, and still does a year and a power loss later" {
  with_server(() => {
    issue = sample_issue().issue
    link = link_path(writer().get("{issue}/plan"))
    unknown = anonymous().get("/files/0/0")
    expect unknown.status() == 404 and anonymous().get(link).body == unknown.body
    _ = approve_issue(issue)
    expect anonymous().get(link).body == unknown.body

    _ = send_issue(writer(), issue)
    expect anonymous().get(link).header("content-disposition").contains("handout.png")
    wait(day * 365)
    power_loss()
    start([])
    expect anonymous().get(link).body == "the handout ".repeat(500)
  })
}

test "readers can't fetch a version that isn't linked" {
  with_server(() => {
    Sample { issue, small_photo, large_photo, .. } = sample_issue()
    _ = approve_issue(issue)
    folder = link_path(send_issue(writer(), issue)).cut_last('/').0
    for version in [small_photo, large_photo] {
      expect anonymous().get("{folder}/{version.last_bytes(32)}").status() == 404
      expect anonymous().get(version).status() == 401
    }
  })
}

test "a link only serves a range that comes with its ETag" {
  with_server(() => {
    link = link_path(writer().get("{sent_week().0}/manifest"))
    resuming = anonymous().with_header("range", "bytes=1000-")
    whole = resuming.get(link)
    expect whole.status() == 200 and whole.body == map_picture()
    rest = resuming.with_header("if-range", whole.header("etag")).get(link)
    expect rest.status() == 206 and rest.body == map_picture().last_bytes(89_000)
  })
}

test "every download of HTML or a script is labeled as plain text, and a picture isn't" {
  with_server(() => {
    issue = new_issue(limit_bytes: 1000)
    types = [
      ("text/html", "text/plain"),
      ("TEXT/HTML; charset=utf-8", "text/plain"),
      ("application/xhtml+xml", "text/plain"),
      ("text/javascript", "text/plain"),
      ("application/javascript", "text/plain"),
      ("image/png", "image/png"),
    ]

    (uploaded_as, served_as) = types[each(0..types.size)]
    contents = "<script>steal()</script>".repeat(100)
    version = new_version(
      writer(),
      issue,
      "page",
      contents,
      score: 1,
      content_type: uploaded_as,
      file_name: "page.html",
    )
    _ = approve_issue(issue)
    link = link_path(send_issue(writer(), issue))

    for reply in [
      anonymous().get(link),
      writer().get(version),
      writer().get("{issue}/files/{version.last_bytes(32)}"),
    ] {
      expect reply.body == contents and reply.header("content-type").cut(';').0 == served_as
      expect reply.header("x-content-type-options") == "nosniff"
      expect reply.header("content-disposition").starts_with("attachment")
    }
  })
}

// Returns a draft whose only asset is too large to attach.
fn issue_with_a_link() -> Text {
  issue = new_issue(limit_bytes: 1000)
  _ = new_version(writer(), issue, "handout", "x".repeat(1000), score: 1)
  issue
}

test "a reader can't tell that there's a draft, or an approved issue" {
  set_time_limit(5m)
  is_approved = each(false, true)
  two_worlds.run(with_server, worlds => {
    made = worlds.secretly(owner: writer(), outsiders: [anonymous()], () => {
      issue = issue_with_a_link()
      if is_approved { approve_issue(issue) } else { writer().get("{issue}/plan") }
    })

    worlds.also_get([link_path(made)])
  })
}

test "a reader can't tell that a sent issue has a version that it didn't use" {
  set_time_limit(5m)
  two_worlds.run(with_server, worlds => {
    issue = issue_with_a_link()
    unused = worlds.secretly(
      owner: writer(),
      outsiders: [anonymous()],
      () => post_file(writer(), issue, "handout", "a rough copy"),
    )
    _ = approve_issue(issue)
    folder = link_path(send_issue(writer(), issue)).cut_last('/').0
    worlds.also_get(["{folder}/{unused.text_at("id")}"])
  })
}
