// Helpers for the tests that run the real server, on a simulated network, disk and clock.
import json
import server/scenarios { Reply, TestClient, as_user }
import ./mail
import ./main

const public_url = "https://news.example"
const writer_token = "the-writers-long-secret-token"

const settings: [Str] = ["WRITER_TOKENS=wendy:{writer_token}", "PUBLIC_URL={public_url}/"]

pub fn with_server(scene: fn()) { scenarios.run(main.main, settings: settings, scene) }

pub fn with_server_at(port: Int, scene: fn()) {
  scenarios.run(main.main, autostart: false, settings: settings, () => {
    scenarios.start(["PORT={port}"])
    scene()
  })
}

// The real limit on an issue's files is too large for a simulated disk. slow/full_issue.py fills
// it.
pub fn with_small_issues(max_issue_bytes: Size, scene: fn()) {
  scenarios.run(() => exit_code_of_serve(max_issue_bytes), settings: settings, scene)
}

fn exit_code_of_serve(max_issue_bytes: Size) -> u8 {
  main.serve(max_issue_bytes) catch _ { return 1 }
  0
}

pub fn bearer(name: Str, token: Str) -> TestClient {
  as_user(name).with_header("authorization", "Bearer {token}")
}

pub fn writer() -> TestClient { bearer("wendy", writer_token) }

// Returns the path of a new draft.
pub fn new_issue(
  limit_bytes: Int = 5000,
  reserved_bytes: Int = 100,
  title: Str = "Week 1",
) -> Text {
  form = json.object()
    .put("title", title)
    .put("limit_bytes", limit_bytes)
    .put("reserved_bytes", reserved_bytes)
  "/issues/{writer().post("/issues", form.finish()).text_at("id")}"
}

// Returns a client who has a new key, and that key's path.
pub fn with_new_key(name: Str, role: Str) -> (TestClient, Text) {
  key = writer().post("/keys", json.object().put("name", name).put("role", role).finish())
  (bearer(name, key.text_at("token")), "/keys/{key.text_at("id")}")
}

pub fn contributor(name: Str = "carl") -> TestClient { with_new_key(name, "contributor").0 }

pub fn mailer() -> TestClient { with_new_key("mailer", "sender").0 }

// By default, the file is a PNG that's named after its asset.
pub fn post_file(
  by: TestClient,
  issue: Str,
  asset: Str,
  contents: [u8],
  content_type: Str = "image/png",
  file_name: Text? = none,
) -> Reply {
  path = "{issue}/assets/{asset}/versions?file_name={file_name else "{asset}.png"}"
  by.with_header("content-type", content_type).call_with_bytes("POST", path, contents)
}

// Uploads a file, has a writer give it any `score`, and returns the new version's path.
pub fn new_version(
  by: TestClient,
  issue: Str,
  asset: Str,
  contents: [u8],
  score: Int? = none,
  content_type: Str = "image/png",
  file_name: Text? = none,
) -> Text {
  id = post_file(by, issue, asset, contents, content_type, file_name).text_at("id")
  version = "{issue}/assets/{asset}/versions/{id}"
  if score is some(points) { expect give_score(version, points).status() == 200 }
  version
}

// The same for `picture(bytes)`. Its type and name count toward a mail's size, so the exact sizes
// in the tests depend on them.
pub fn new_picture(by: TestClient, issue: Str, asset: Str, bytes: Int, score: Int? = none) -> Text {
  new_version(by, issue, asset, picture(bytes), score, "image/jpeg", "fete.jpg")
}

// It has its size all through it, so that it can be told from other files on the disk.
pub fn picture(bytes: Int) -> Text { "<{bytes}>".repeat(bytes).first_bytes(bytes) }

pub fn give_score(version: Str, score: Int) -> Reply {
  writer().put("{version}/score", json.object().put("score", score).finish())
}

pub fn require_attachment(issue: Str, asset: Str) -> Reply {
  writer().patch("{issue}/assets/{asset}", `{"must_attach":true}`)
}

pub fn try_to_approve(issue: Str) -> Reply { writer().post("{issue}/approval", "") }

// Returns the manifest. The test fails if the approval is refused.
pub fn approve_issue(issue: Str) -> Reply {
  manifest = try_to_approve(issue)
  expect manifest.status() == 200
  manifest
}

// The paths of a draft and its versions. Its plan attaches `small_photo` and links `handout`.
pub data Sample { issue: Text, small_photo: Text, large_photo: Text, handout: Text }

pub fn sample_issue() -> Sample {
  issue = new_issue(limit_bytes: 2000)
  Sample {
    issue,
    small_photo: new_version(writer(), issue, "photo", "small photo ".repeat(50), score: 4),
    large_photo: new_version(writer(), issue, "photo", "large photo ".repeat(500), score: 9),
    handout: new_version(writer(), issue, "handout", "the handout ".repeat(500), score: 6),
  }
}

// Returns the path of a draft with no assets. The fete and the week below are built on it.
pub fn empty_draft() -> Text {
  new_issue(limit_bytes: 10_000, reserved_bytes: 500, title: "The fete")
}

const fete_bytes = 5700
const map_bytes = 90_000

pub fn fete_picture() -> Text { picture(fete_bytes) }

pub fn map_picture() -> Text { picture(map_bytes) }

// It attaches `fete`. Its message has 8,495 of its 10,000 bytes, so the sender has room for 2,005.
pub fn fete_draft(by: TestClient = writer()) -> Text {
  issue = empty_draft()
  _ = new_picture(by, issue, "fete", fete_bytes, score: 80)
  issue
}

// The same, approved.
pub fn fete_issue() -> Text {
  issue = fete_draft()
  _ = approve_issue(issue)
  issue
}

pub const fete_text = `{"subject":"Week 1","plain":"Dear reader,\nSee you at the fête.\n"}`

// It has no text, attaches `fete` and links `map`.
pub fn week_draft(fete_by: TestClient = writer(), map_by: TestClient = writer()) -> Text {
  issue = fete_draft(fete_by)
  _ = new_picture(map_by, issue, "map", map_bytes, score: 80)
  issue
}

// The same, with a text, and approved.
pub fn week_issue() -> Text {
  issue = week_draft()
  _ = writer().put("{issue}/text", fete_text)
  _ = approve_issue(issue)
  issue
}

// The same, sent, and the path of an unscored version of `fete` that it doesn't use.
pub fn sent_week() -> (Text, Text) {
  issue = week_draft()
  unscored = new_picture(writer(), issue, "fete", 300)
  _ = writer().put("{issue}/text", fete_text)
  _ = approve_issue(issue)
  expect send_issue(writer(), issue, 50).status() == 200
  (issue, unscored)
}

pub fn put_text(issue: Str, subject: Str, plain: Str, html: Str? = none) -> Reply {
  form = json.object().put("subject", subject).put("plain", plain).put("html", html)
  writer().put("{issue}/text", form.finish())
}

// By default, the sender's own part just fills the reserve of a `new_issue`, and the request has no
// `has_text`.
pub fn send_issue(
  by: TestClient,
  issue: Str,
  own_bytes: Int = 100,
  has_text: Bool? = none,
) -> Reply {
  var form = json.object().put("own_bytes", own_bytes)
  if has_text is some(stated) { form = form.put("has_text", stated) }
  by.post("{issue}/send", form.finish())
}

// The error's `field` is only checked if one is given.
pub fn expect_refusal(reply: Reply, status: Int, code: Str, field: Str? = none) {
  expect reply.status() == status and reply.text_at("error") == code
  if field is some(name) { expect reply.text_at("field") == name }
}

// Sends each request that would change a sample issue if it were a draft.
pub fn try_every_edit(issue: Str, version: Str) -> List<Reply> {
  [
    writer().patch(issue, `{"limit_bytes":1}`),
    post_file(writer(), issue, "handout", "another"),
    give_score(version, 1),
    require_attachment(issue, "handout"),
    put_text(issue, "Hi", "Hi"),
    writer().delete("{issue}/text"),
    try_to_approve(issue),
    writer().delete(version),
    writer().delete("{issue}/assets/handout"),
    writer().delete(issue),
  ]
}

// The path of a manifest's first link.
pub fn link_path(manifest: Reply) -> Text {
  manifest.text_at("links.0.url").trim_prefix(public_url)
}

// Joins the parts of a manifest that follow its opening, as README.md says. It takes no size from
// the manifest, and asks `file_of` for each attachment's file, by its asset and its version's id.
pub fn join_parts(manifest: Reply, file_of: fn(Str, Str) -> List<u8>) -> Text {
  var parts = manifest.text_at("links_head")
  for i in 0..manifest.int_at("links.size") { parts += manifest.text_at("links.{i}.line") }
  for i in 0..manifest.int_at("attachments.size") {
    at = "attachments.{i}"
    file = file_of(manifest.text_at("{at}.asset"), manifest.text_at("{at}.version_id"))
    parts += manifest.text_at("{at}.head") + mail.base64_lines(file)
  }

  parts + manifest.text_at("closing")
}

pub type FileSize = Int where 1 <= it <= 3000

// Any four links fit in 1,000 bytes.
pub type FileSizes = List<FileSize> where it.size <= 4

// Gives a draft a scored asset of each size, and returns their files by the assets' names.
pub fn add_files(issue: Str, sizes: [Int]) -> Map<Text, List<u8>> {
  var files = Map<Text, List<u8>>()
  for at, size in sizes {
    files["{at}"] = List.filled_by(size, i => u8((size + i) % 251))
  }

  for name, file in files { _ = new_version(writer(), issue, name, file, score: 1) }
  files
}
