// Harms stored files, and checks that no issue is sent with one that a reader couldn't get.
import io
import tasks
import server/scenarios {
  anonymous, becomes_true, kill, read_file_bytes, remove_file, Reply, server_log, set_disk_fault,
  start, write_file,
}
import ./scene {
  approve_issue, expect_refusal, fete_issue, fete_picture, fete_text, link_path, mailer,
  map_picture, new_issue, new_picture, new_version, require_attachment, send_issue, week_draft,
  week_issue, with_server, writer,
}

with scenarios

// A file as it is on disk, where it has checksums as well as what was uploaded.
data Stored { path: Text, bytes: List<u8> }

fn all_stored() -> List<Stored> {
  io.list_names("data/blobs").filter_map(name => {
    path = "data/blobs/{name}"
    Stored { path, bytes: try read_file_bytes(path) }
  })
}

// Finds an upload by its first bytes.
fn stored_file(uploaded: Str) -> Stored {
  found = all_stored().filter(it => it.bytes.contains(uploaded.first_bytes(20)))
  expect found.size == 1
  found[0]
}

fn Stored.lose(self) { remove_file(@path) }

fn Stored.cut_to(self, size: Int) { write_file(@path, @bytes[..size]) }

fn Stored.flip_bit(self, at: Int) {
  var changed = copy @bytes
  changed[at] ^= 1
  write_file(@path, changed)
}

fn Stored.put_back(self) { write_file(@path, @bytes) }

fn while_stopped(harm: fn()) {
  kill()
  harm()
  start([])
}

test "an issue whose linked file is lost stays approved, and goes once that's uploaded again" {
  with_server(() => {
    (issue, sender) = (week_issue(), mailer())
    (approved, outbox) = (writer().get("{issue}/plan"), sender.get("/outbox"))
    expect outbox.int_at("issues.size") == 1 and outbox.int_at("unconfirmed.size") == 0
    while_stopped(() => stored_file(map_picture()).lose())

    expect_refusal(send_issue(sender, issue), 409, "unreadable", field: "map")
    expect sender.get("/outbox").body == outbox.body
    expect anonymous().get(link_path(approved)).status() == 404

    expect writer().delete("{issue}/approval").status() == 204
    _ = writer().delete("{issue}/assets/map/versions/{approved.text_at("links.0.version_id")}")
    _ = new_version(writer(), issue, "map", map_picture(), score: 80)
    _ = approve_issue(issue)
    expect anonymous().get(link_path(send_issue(sender, issue))).body == map_picture()
  })
}

test "an issue isn't sent with an attachment that was cut short" {
  with_server(() => {
    issue = week_issue()
    fete = stored_file(fete_picture())
    while_stopped(() => fete.cut_to(fete.bytes.size / 2))
    expect_refusal(send_issue(mailer(), issue), 409, "unreadable", field: "fete")
  })
}

test "an issue isn't sent with a linked file whose last byte has changed" {
  with_server(() => {
    issue = week_issue()
    map = stored_file(map_picture())
    while_stopped(() => map.flip_bit(map.bytes.size - 1))
    expect_refusal(send_issue(mailer(), issue), 409, "unreadable", field: "map")
  })
}

test "lost files are send's last refusal, which ends when they're put back" {
  with_server(() => {
    (issue, sender) = (week_issue(), mailer().with_header("idempotency-key", "k"))
    files = [stored_file(fete_picture()), stored_file(map_picture())]
    while_stopped(() => for file in files { file.lose() })
    expect_refusal(send_issue(sender, issue), 409, "unreadable", field: "fete")
    expect_refusal(send_issue(sender, issue, 2000), 409, "too_large")
    expect_refusal(send_issue(sender, issue, 2000, has_text: false), 409, "changed")

    while_stopped(() => for file in files { file.put_back() })
    expect send_issue(sender, issue).status() == 200
  })
}

test "neither an unused version nor a repeat of a send needs its file" {
  with_server(() => {
    (issue, sender) = (week_draft(), mailer())
    _ = new_version(writer(), issue, "fete", "spare ".repeat(50))
    _ = writer().put("{issue}/text", fete_text)
    _ = approve_issue(issue)
    while_stopped(() => stored_file("spare ").lose())
    retrying = sender.with_header("idempotency-key", "k")
    first = send_issue(retrying, issue)
    expect first.status() == 200

    while_stopped(() => stored_file(map_picture()).lose())
    repeat = send_issue(retrying, issue)
    expect repeat.status() == 200 and repeat.body == first.body
    expect_refusal(send_issue(sender, issue), 409, "already_sent")
  })
}

// A position is counted back from the end of the file, and wraps around. A file that's `swapped` is
// replaced by another upload of the same size, whose checksums are right.
type Harm = lost | cut(at: u32) | flipped(at: u32) | swapped

// A long file is read in several chunks, so its harm may only show after its reply has begun.
data Upload { is_long: Bool, is_marked: Bool, harm: Harm? }

type Uploads = List<Upload> where 1 <= it.size <= 3

fn Stored.suffer(self, harm: Harm, twin: Stored) {
  last = @bytes.size - 1
  match harm {
    :lost => @lose()
    :cut(at) => @cut_to(last - Int(at) % @bytes.size)
    :flipped(at) => @flip_bit(last - Int(at) % @bytes.size)
    :swapped => write_file(@path, twin.bytes)
  }
}

// These aren't in the order of their names.
const asset_names: [Str] = ["a9", "a10", "B"]

fn expect_sent_only_if_whole(uploads: Uploads) {
  with_server(() => {
    (issue, sender) = (new_issue(limit_bytes: 1 << 20), mailer())
    for i, upload in uploads {
      (name, repeats) = (asset_names[i], if upload.is_long { 10_000 } else { 1 })
      _ = new_version(writer(), issue, name, "twin {name};".repeat(repeats))

      // With a score of 0, a long file is only attached if it's marked.
      _ = new_version(writer(), issue, name, "used {name};".repeat(repeats), score: 0)
      if upload.is_marked { _ = require_attachment(issue, name) }
    }

    approved = approve_issue(issue)
    var harmed = List<(Text, Stored)>()
    for i, upload in uploads {
      name = asset_names[i]
      (used, twin) = (stored_file("used {name};"), stored_file("twin {name};"))
      twin.lose()
      used.suffer(upload.harm else continue, twin)
      harmed.push((name, used))
    }

    harmed.sort_by(it => it.0[..])
    for (name, file) in harmed {
      expect_refusal(send_issue(sender, issue), 409, "unreadable", field: name)
      expect writer().get(issue).text_at("stage") == "approved"
      file.put_back()
    }

    expect send_issue(sender, issue).body == approved.body
  })
}

test "an issue is sent just if each file that it uses is as it was uploaded" (uploads: Uploads) {
  expect_sent_only_if_whole(uploads)
}

test "a cut or a changed bit is found at either end of a long file or in its middle" {
  at = each(u32(0), 100, 50_000, 80_023)
  harm = each(Harm.cut(at), Harm.flipped(at))
  expect_sent_only_if_whole([Upload { is_long: true, is_marked: false, harm }])
}

test "a file isn't taken for whole because an earlier send found it so" {
  with_server(() => {
    issue = week_issue()
    (fete, map) = (stored_file(fete_picture()), stored_file(map_picture()))
    map.lose()
    expect_refusal(send_issue(writer(), issue), 409, "unreadable", field: "map")
    map.put_back()
    fete.flip_bit(0)
    expect_refusal(send_issue(writer(), issue), 409, "unreadable", field: "fete")
  })
}

// Approves an issue of 100 files, so that its send outlasts a few other requests.
fn long_issue() -> Text {
  issue = new_issue(limit_bytes: 1 << 20)
  for i in 0..100 { _ = new_version(writer(), issue, "a{i}", "a page", score: 0) }

  _ = approve_issue(issue)
  issue
}

fn send_during(issue: Str, meanwhile: concurrent fn()) -> Reply {
  (reply, _) = tasks.all(
    () => send_issue(writer(), issue),
    () => {
      while not server_log(0).any(line => line.contains("POST /issues/:id/send")) {
        _ = anonymous().get("/healthz")
      }

      meanwhile()
    },
  )

  reply
}

test "other writes go on while a send reads its files" {
  with_server(() => {
    issue = long_issue()
    reply = send_during(issue, () => {
      expect send_issue(writer(), fete_issue()).status() == 200
      expect writer().get(issue).text_at("stage") == "approved"
    })

    expect reply.status() == 200
  })
}

test "a send goes on if its caller hangs up while it reads its files" {
  with_server(() => {
    issue = new_issue(limit_bytes: 1_000_000, reserved_bytes: 500)
    for i in 0..100 { _ = new_picture(writer(), issue, "a{i}", 2 << 20, score: 1) }
    expect approve_issue(issue).int_at("links.size") == 100

    set_disk_fault(:slow(1ms))
    expect send_issue(writer().with_timeout(50ms), issue, 50).end is :gave_up
    expect writer().get(issue).text_at("stage") == "approved"
    expect becomes_true(1m, () => writer().get(issue).text_at("stage") == "sent")
    expect issue.ends_with(writer().get("/outbox").text_at("unconfirmed.0.id"))
  })
}

test "the files that a send has read don't vouch for a new approval's" {
  with_server(() => {
    (issue, replaced, is_approved_again) = (long_issue(), each("a0", "a99"), each(false, true))
    reply = send_during(issue, () => {
      _ = writer().delete("{issue}/approval")
      _ = writer().delete("{issue}/assets/{replaced}")
      _ = new_version(writer(), issue, replaced, "the menu", score: 0)
      stored_file("the menu").lose()
      if is_approved_again { _ = approve_issue(issue) }
    })

    expect_refusal(reply, 409, if is_approved_again { "changed" } else { "not_approved" })
    if is_approved_again {
      expect_refusal(send_issue(writer(), issue), 409, "unreadable", field: replaced)
    }
  })
}
