// Helpers for the tests that run the real server, on a simulated network, disk and clock.
import json
import server/scenarios { Reply, TestClient, as_user }
import ./main

const public_url = "https://news.example"
const writer_token = "the-writers-long-secret-token"

const settings: [Str] = ["WRITER_TOKENS=wendy:{writer_token}", "PUBLIC_URL={public_url}/"]

pub fn with_server(scene: fn()) { scenarios.run(main.main, settings: settings, scene) }

pub fn with_server_at(port: Int, scene: fn()) {
  scenarios.run(main.main, autostart: false, settings: settings, () => {
    scenarios.start(["PORT={port}"])
    scene()
  })
}

// The real limit on an issue's files is too large for a simulated disk. slow/full_issue.py fills
// it.
pub fn with_small_issues(max_issue_bytes: Size, scene: fn()) {
  scenarios.run(() => exit_code_of_serve(max_issue_bytes), settings: settings, scene)
}

fn exit_code_of_serve(max_issue_bytes: Size) -> u8 {
  main.serve(max_issue_bytes) catch _ { return 1 }
  0
}

pub fn bearer(name: Str, token: Str) -> TestClient {
  as_user(name).with_header("authorization", "Bearer {token}")
}

pub fn writer() -> TestClient { bearer("wendy", writer_token) }

// Returns the path of a new draft.
pub fn new_issue(limit_bytes: Int = 5000, title: Str = "Week 1") -> Text {
  form =
    json.object().put("title", title).put("limit_bytes", limit_bytes).put("reserved_bytes", 100)
  "/issues/{writer().post("/issues", form.finish()).text_at("id")}"
}

// Returns a client who has a new key, and that key's path.
pub fn with_new_key(name: Str, role: Str) -> (TestClient, Text) {
  key = writer().post("/keys", json.object().put("name", name).put("role", role).finish())
  (bearer(name, key.text_at("token")), "/keys/{key.text_at("id")}")
}

pub fn contributor(name: Str = "carl") -> TestClient { with_new_key(name, "contributor").0 }

pub fn mailer() -> TestClient { with_new_key("mailer", "sender").0 }

pub fn post_file(
  by: TestClient,
  issue: Str,
  asset: Str,
  contents: [u8],
  content_type: Str = "image/png",
) -> Reply {
  by.with_header("content-type", content_type)
    .call_with_bytes("POST", "{issue}/assets/{asset}/versions?file_name={asset}.png", contents)
}

// Uploads a file, and returns the new version's path.
pub fn new_version(by: TestClient, issue: Str, asset: Str, contents: [u8]) -> Text {
  "{issue}/assets/{asset}/versions/{post_file(by, issue, asset, contents).text_at("id")}"
}

pub fn give_score(version: Str, score: Int) -> Reply {
  writer().put("{version}/score", json.object().put("score", score).finish())
}

pub fn require_attachment(issue: Str, asset: Str) -> Reply {
  writer().patch("{issue}/assets/{asset}", `{"must_attach":true}`)
}

pub fn try_to_approve(issue: Str) -> Reply { writer().post("{issue}/approval", "") }

// Returns the manifest. The test fails if the approval is refused.
pub fn approve_issue(issue: Str) -> Reply {
  manifest = try_to_approve(issue)
  expect manifest.status() == 200
  manifest
}

// The paths of a draft and its versions. Its plan attaches `small_photo` and links `handout`.
pub data Sample { issue: Text, small_photo: Text, large_photo: Text, handout: Text }

pub fn sample_issue() -> Sample {
  issue = new_issue(limit_bytes: 2000)
  small_photo = new_version(writer(), issue, "photo", "small photo ".repeat(50))
  large_photo = new_version(writer(), issue, "photo", "large photo ".repeat(500))
  handout = new_version(writer(), issue, "handout", "the handout ".repeat(500))
  for (version, score) in [(small_photo, 4), (large_photo, 9), (handout, 6)] {
    _ = give_score(version, score)
  }

  Sample { issue, small_photo, large_photo, handout }
}

// Returns the path of a draft that attaches a picture. With a reserve of 500, its message has 8,495
// of its 10,000 bytes, so the sender has room for 2,005.
pub fn fete_draft() -> Text {
  form = `{"title":"The fete","limit_bytes":10000,"reserved_bytes":500}`
  issue = "/issues/{writer().post("/issues", form).text_at("id")}"
  versions = "{issue}/assets/fete/versions"
  upload = writer()
    .with_header("content-type", "image/jpeg")
    .call_with_bytes("POST", "{versions}?file_name=fete.jpg", fete_picture())
  _ = give_score("{versions}/{upload.text_at("id")}", 80)
  issue
}

// The same, approved.
pub fn fete_issue() -> Text {
  issue = fete_draft()
  _ = approve_issue(issue)
  issue
}

pub fn fete_picture() -> Text { "fete ".repeat(1140) }

pub const fete_text = `{"subject":"Week 1","plain":"Dear reader,\nSee you at the fête.\n"}`

// Returns the path of a draft with no text, which attaches `fete` and links `map`.
pub fn week_draft() -> Text {
  issue = fete_draft()
  _ = give_score(new_version(writer(), issue, "map", map_picture()), 80)
  issue
}

// The same, with a text, and approved.
pub fn week_issue() -> Text {
  issue = week_draft()
  _ = writer().put("{issue}/text", fete_text)
  _ = approve_issue(issue)
  issue
}

pub fn map_picture() -> Text { "a map ".repeat(15_000) }

pub fn put_text(issue: Str, subject: Str, plain: Str, html: Str? = none) -> Reply {
  form = json.object().put("subject", subject).put("plain", plain).put("html", html)
  writer().put("{issue}/text", form.finish())
}

// By default, the sender's own part just fills the reserve of a `new_issue`, and the request has no
// `has_text`.
pub fn send_issue(
  by: TestClient,
  issue: Str,
  own_bytes: Int = 100,
  has_text: Bool? = none,
) -> Reply {
  var form = json.object().put("own_bytes", own_bytes)
  if has_text is some(stated) { form = form.put("has_text", stated) }
  by.post("{issue}/send", form.finish())
}

// The error's `field` is only checked if one is given.
pub fn expect_refusal(reply: Reply, status: Int, code: Str, field: Str? = none) {
  expect reply.status() == status and reply.text_at("error") == code
  if field is some(name) { expect reply.text_at("field") == name }
}

// Sends each request that would change a sample issue if it were a draft.
pub fn try_every_edit(issue: Str, version: Str) -> List<Reply> {
  [
    writer().patch(issue, `{"limit_bytes":1}`),
    post_file(writer(), issue, "handout", "another"),
    give_score(version, 1),
    require_attachment(issue, "handout"),
    put_text(issue, "Hi", "Hi"),
    writer().delete("{issue}/text"),
    try_to_approve(issue),
    writer().delete(version),
    writer().delete("{issue}/assets/handout"),
    writer().delete(issue),
  ]
}

// The path of a manifest's first link.
pub fn link_path(manifest: Reply) -> Text {
  manifest.text_at("links.0.url").trim_prefix(public_url)
}
