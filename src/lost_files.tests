// Harms stored files, and checks that no issue is sent with one that a reader couldn't get.
import io
import server/scenarios { anonymous, kill, read_file_bytes, remove_file, Reply, start, write_file }
import ./scene {
  expect_conflict, fete_picture, give_score, link_path, mailer, map_picture, new_version,
  send_issue, send_stating, week_draft, week_issue, with_server, writer,
}

with scenarios

// A file as it is on disk, where it has checksums as well as what was uploaded.
data Stored { path: Text, bytes: List<u8> }

fn all_stored() -> List<Stored> {
  io.list_names("data/blobs").filter_map(name => {
    path = "data/blobs/{name}"
    Stored { path, bytes: try read_file_bytes(path) }
  })
}

// Finds an upload by its first bytes.
fn stored_file(uploaded: Str) -> Stored {
  found = all_stored().filter(it => it.bytes.contains(uploaded.first_bytes(20)))
  expect found.size == 1
  found[0]
}

fn Stored.lose(self) { remove_file(@path) }

fn Stored.cut_to(self, size: Int) { write_file(@path, @bytes[..size]) }

fn Stored.flip_bit(self, at: Int) {
  var changed = copy @bytes
  changed[at] ^= 1
  write_file(@path, changed)
}

fn Stored.put_back(self) { write_file(@path, @bytes) }

fn while_stopped(harm: fn()) {
  kill()
  harm()
  start([])
}

fn expect_unreadable(reply: Reply, asset: Str) {
  expect_conflict(reply, "unreadable")
  expect reply.text_at("field") == asset
}

test "an issue whose linked file is lost stays approved, and goes once that's uploaded again" {
  with_server(() => {
    (issue, sender) = (week_issue(), mailer())
    (approved, outbox) = (writer().get("{issue}/plan"), sender.get("/outbox"))
    expect outbox.int_at("issues.size") == 1 and outbox.int_at("unconfirmed.size") == 0
    while_stopped(() => stored_file(map_picture()).lose())

    expect_unreadable(send_issue(sender, issue, 50), "map")
    expect sender.get("/outbox").body == outbox.body
    expect anonymous().get(link_path(approved)).status() == 404

    expect writer().delete("{issue}/approval").status() == 204
    _ = writer().delete("{issue}/assets/map/versions/{approved.text_at("links.0.version_id")}")
    _ = give_score(new_version(writer(), issue, "map", map_picture()), 80)
    _ = writer().post("{issue}/approval", "")
    expect anonymous().get(link_path(send_issue(sender, issue, 50))).body == map_picture()
  })
}

test "an issue isn't sent with an attachment that was cut short" {
  with_server(() => {
    issue = week_issue()
    fete = stored_file(fete_picture())
    while_stopped(() => fete.cut_to(fete.bytes.size / 2))
    expect_unreadable(send_issue(mailer(), issue, 50), "fete")
  })
}

test "an issue isn't sent with a linked file whose last byte has changed" {
  with_server(() => {
    issue = week_issue()
    map = stored_file(map_picture())
    while_stopped(() => map.flip_bit(map.bytes.size - 1))
    expect_unreadable(send_issue(mailer(), issue, 50), "map")
  })
}

test "lost files are send's last refusal, which ends when they're put back" {
  with_server(() => {
    (issue, sender) = (week_issue(), mailer().with_header("idempotency-key", "k"))
    files = [stored_file(fete_picture()), stored_file(map_picture())]
    while_stopped(() => for file in files { file.lose() })
    expect_unreadable(send_issue(sender, issue, 50), "fete")
    expect_conflict(send_issue(sender, issue, 2000), "too_large")
    expect_conflict(send_stating(sender, issue, "false", 2000), "changed")

    while_stopped(() => for file in files { file.put_back() })
    expect send_issue(sender, issue, 50).status() == 200
  })
}

test "neither an unused version nor a repeat of a send needs its file" {
  with_server(() => {
    (issue, sender) = (week_draft(), mailer())
    _ = new_version(writer(), issue, "fete", "spare ".repeat(50))
    _ = writer().put("{issue}/text", scene.fete_text)
    _ = writer().post("{issue}/approval", "")
    while_stopped(() => stored_file("spare ").lose())
    retrying = sender.with_header("idempotency-key", "k")
    first = send_issue(retrying, issue, 50)
    expect first.status() == 200

    while_stopped(() => stored_file(map_picture()).lose())
    repeat = send_issue(retrying, issue, 50)
    expect repeat.status() == 200 and repeat.body == first.body
    expect_conflict(send_issue(sender, issue, 50), "already_sent")
  })
}
