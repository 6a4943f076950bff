import json
import tasks
import server/scenarios { anonymous, count_files_containing, kill, Reply, start, TestClient, wait }
import ./scene {
  approve_issue, bearer, empty_draft, expect_refusal, fete_text, link_path, mailer, new_picture,
  picture, post_file, require_attachment, send_issue, try_to_approve, week_draft, week_issue,
  with_new_key, with_server, writer,
}

with scenarios

const nothing_removed =
  `{"versions_removed":0,"bytes_freed":0,"reopened":[],"versions_kept":0,"kept_in":[]}`

data Team { ann: TestClient, anns_key: Text, bob: TestClient }

fn with_team(scene: fn(Team)) {
  with_server(() => {
    (ann, anns_key) = with_new_key("ann", "contributor")
    scene(Team { ann, anns_key, bob: with_new_key("bob", "contributor").0 })
  })
}

fn Team.remove_anns(self) -> Reply { writer().delete("{@anns_key}/uploads") }

// The paths of a draft, and of the two versions of its asset `fete`.
data Shared { issue: Text, anns: Text, bobs: Text }

fn Team.shared_draft(self) -> Shared {
  issue = empty_draft()
  Shared {
    issue,
    anns: new_picture(@ann, issue, "fete", 5700, score: 80),
    bobs: new_picture(@bob, issue, "fete", 2850, score: 40),
  }
}

fn reply_of(
  versions: Int,
  bytes: Int,
  reopened: [Text] = [],
  kept: Int = 0,
  kept_in: [Text] = [],
) -> Text {
  json.object()
    .put("versions_removed", versions)
    .put("bytes_freed", bytes)
    .put("reopened", ids_of(reopened))
    .put("versions_kept", kept)
    .put("kept_in", ids_of(kept_in))
    .finish()
}

fn ids_of(issues: [Text]) -> List<Text> { issues.map(issue => copy issue.trim_prefix("/issues/")) }

fn expect_only_bobs(shared: Shared) {
  listed = writer().get("{shared.issue}/assets")
  expect listed.int_at("assets.size") == 1 and listed.text_at("assets.0.name") == "fete"
  expect listed.int_at("assets.0.versions.size") == 1
  expect listed.int_at("assets.0.versions.0.score") == 40
  expect writer().get(shared.bobs).body == picture(2850)
  expect writer().get(shared.anns).status() == 404
}

test "a key's versions go, scored or not, and their files are freed, but the key still works" {
  with_team(team => {
    shared = team.shared_draft()
    for bytes in [100, 200] { _ = new_picture(team.ann, shared.issue, "junk", bytes) }
    expect_refusal(writer().get("{shared.issue}/plan"), 409, "unscored")
    for bytes in [5700, 100, 200] { expect count_files_containing(picture(bytes)) == 1 }

    removal = team.remove_anns()
    expect removal.status() == 200
    expect removal.body
      == `{"versions_removed":3,"bytes_freed":6000,"reopened":[],"versions_kept":0,"kept_in":[]}`
    plan = writer().get("{shared.issue}/plan")
    expect plan.int_at("total_score") == 40 and plan.int_at("message_bytes") == 4595
    expect team.remove_anns().body == nothing_removed

    wait(1h)
    for bytes in [5700, 100, 200] { expect count_files_containing(picture(bytes)) == 0 }
    expect_only_bobs(shared)
    expect team.ann.get(new_picture(team.ann, shared.issue, "fete", 100)).status() == 200
  })
}

test "a marked asset is held when it loses its last version" {
  with_team(team => {
    issue = empty_draft()
    _ = new_picture(team.ann, issue, "map", 1000, score: 50)
    _ = require_attachment(issue, "map")
    expect team.remove_anns().body == reply_of(1, 1000)
    expect writer().get("{issue}/assets").body
      == `{"assets":[{"name":"map","must_attach":true,"versions":[]}]}`
    expect_refusal(writer().get("{issue}/plan"), 409, "unscored", field: "map")
  })
}

test "only the approved issues that lose a version are reopened, oldest first" {
  with_team(team => {
    (first, second, third) = (team.shared_draft().issue, empty_draft(), empty_draft())
    _ = writer().put("{first}/text", fete_text)
    for issue in [second, third] { _ = new_picture(team.bob, issue, "fete", 2850, score: 40) }
    _ = new_picture(team.ann, third, "fete", 300)
    manifests = [first, second, third].map(issue => approve_issue(issue).body)
    text = writer().get("{first}/text").body

    expect team.remove_anns().body == reply_of(2, 6000, [first, third])
    sender = mailer()
    for issue in [first, third] {
      expect writer().get(issue).text_at("stage") == "draft"
      expect_refusal(send_issue(sender, issue), 409, "not_approved")
    }

    outbox = sender.get("/outbox")
    expect outbox.int_at("issues.size") == 1 and "/issues/{outbox.text_at("issues.0.id")}" == second
    expect send_issue(sender, second).body == manifests[1]

    expect writer().get("{first}/text").body == text
    again = approve_issue(first)
    expect again.int_at("total_score") == 40 and again.int_at("message_bytes") == 4880
    wait(1h)
    expect count_files_containing(picture(5700)) == 0
  })
}

test "a sent issue loses the versions that it didn't use" {
  with_team(team => {
    (sent, draft) = (empty_draft(), empty_draft())
    _ = new_picture(team.bob, sent, "fete", 2850, score: 40)
    _ = new_picture(team.ann, sent, "fete", 300)
    _ = approve_issue(sent)
    expect send_issue(writer(), sent).int_at("attachments.size") == 1
    _ = new_picture(team.ann, draft, "fete", 100)

    expect team.remove_anns().body == reply_of(2, 400)
    expect writer().get("{draft}/assets").int_at("assets.size") == 0
    expect writer().post("{sent}/cleanup", "").int_at("versions_removed") == 0
  })
}

test "a sent issue keeps what it links or attaches, whoever uploaded that" {
  with_team(team => {
    issue = team.shared_draft().issue
    _ = new_picture(team.ann, issue, "film", 9000, score: 10)
    _ = new_picture(team.ann, issue, "film", 8000, score: 5)
    _ = writer().put("{issue}/text", fete_text)
    _ = approve_issue(issue)
    (manifest, mail) = (send_issue(writer(), issue), writer().get("{issue}/mail").body)
    if each(false, true) { _ = writer().post("{issue}/mailed", "") }

    expect team.remove_anns().body == reply_of(1, 8000, kept: 2, kept_in: [issue])
    wait(1h)
    expect writer().get("{issue}/manifest").body == manifest.body
    expect writer().get("{issue}/mail").body == mail
    expect anonymous().get(link_path(manifest)).body == picture(9000)
    attached = manifest.text_at("attachments.0.version_id")
    expect writer().get("{issue}/files/{attached}").body == picture(5700)
  })
}

test "a removal says how many of the key's versions stay, and in which issues" {
  with_team(team => {
    Team { ann, bob, .. } = team
    weeks = [week_draft(ann, ann), week_draft(bob, bob), week_draft(bob, ann)]
    _ = new_picture(ann, weeks[0], "fete", 300)
    for issue in reverse weeks {
      _ = writer().put("{issue}/text", fete_text)
      _ = approve_issue(issue)
      expect send_issue(writer(), issue).status() == 200
    }

    _ = new_picture(ann, empty_draft(), "fete", 100)
    expect team.remove_anns().body == reply_of(2, 400, kept: 3, kept_in: [weeks[0], weeks[2]])
    expect team.remove_anns().body == reply_of(0, 0, kept: 3, kept_in: [weeks[0], weeks[2]])

    wendys = week_issue()
    expect send_issue(writer(), wendys).status() == 200
    for id in ["wendy", "nobody"] {
      expect writer().delete("/keys/{id}/uploads").body == nothing_removed
    }
  })
}

test "a revoked key's uploads are removed after a restart, and stay removed after a kill" {
  with_team(team => {
    shared = team.shared_draft()
    expect writer().delete(team.anns_key).status() == 204
    kill()
    start([])
    expect team.remove_anns().body == reply_of(1, 5700)
    kill()
    start([])
    expect_only_bobs(shared)
  })
}

test "a removal doesn't stop an upload that's still arriving" {
  with_team(team => {
    issue = empty_draft()
    (uploaded, _) = tasks.all(
      () => post_file(team.ann.with_slow_body(10s), issue, "fete", picture(600)),
      () => {
        wait(5s)  // Half of the file has been sent.
        expect team.remove_anns().body == nothing_removed
      },
    )

    expect uploaded.status() == 201
    expect team.remove_anns().body == reply_of(1, 600)
  })
}

test "only a writer removes uploads, and an id that has none removes nothing" {
  with_team(team => {
    (issue, (sender, senders_key)) = (team.shared_draft().issue, with_new_key("sam", "sender"))
    _ = new_picture(writer(), issue, "fete", 100)
    for by in [team.ann, team.bob, sender] {
      expect by.delete("{team.anns_key}/uploads").status() == 403
    }

    expect anonymous().delete("{team.anns_key}/uploads").status() == 401
    for key in ["/keys/wendy", "/keys/nobody", "/keys/ann", senders_key] {
      reply = writer().delete("{key}/uploads")
      expect reply.status() == 200 and reply.body == nothing_removed
    }

    expect writer().get("{issue}/assets").int_at("assets.0.versions.size") == 3
  })
}

test "a writer's uploads stay if they've left, or if their name looks like a key's id" {
  with_server(() => {
    (issue, name, token) = (empty_draft(), "0123456789abcdef".repeat(2), "the-new-writers-token")
    wendys = new_picture(writer(), issue, "fete", 100)
    kill()
    start(["WRITER_TOKENS={name}:{token}"])
    successor = bearer("successor", token)
    their_own = new_picture(successor, issue, "fete", 200)
    for id in ["wendy", name] {
      expect successor.delete("/keys/{id}/uploads").body == nothing_removed
    }

    for version in [wendys, their_own] { expect successor.get(version).status() == 200 }
  })
}

// All that a writer can see of these issues.
fn snapshot(issues: [Text]) -> List<Text> {
  issues.flat_map(issue => ["", "/assets", "/plan", "/text"].map(part => {
    writer().get("{issue}{part}").body
  }))
}

test "whatever fails, a removal is whole or not at all, and a retry gets its totals" {
  with_team(team => {
    drafts = List.filled_by(3, _ => team.shared_draft())
    issues = drafts.map(it => it.issue)
    _ = approve_issue(issues[0])
    _ = approve_issue(issues[2])
    (earlier, retrying) = (snapshot(issues), writer().with_header("idempotency-key", "k"))

    first = simulate(() => retrying.delete("{team.anns_key}/uploads"))
    seen = snapshot(issues)
    if seen == earlier {
      expect first.end is not :status(200)
      for it in drafts { expect writer().get(it.anns).body == picture(5700) }
    }

    expect retrying.delete("{team.anns_key}/uploads").body
      == reply_of(3, 17_100, [issues[0], issues[2]])
    expect seen == earlier or seen == snapshot(issues)
    for it in drafts { expect_only_bobs(it) }
  })
}

test "a removal that races a send either reopens the issue, or leaves it what it was sent with" {
  with_team(team => {
    shared = team.shared_draft()
    manifest = approve_issue(shared.issue)
    replies = simulate(only: [], () => tasks.map_index(2, i => {
      if i == 0 { team.remove_anns() } else { send_issue(writer(), shared.issue) }
    }))

    if replies[1].status() == 200 {
      expect replies[0].body == reply_of(0, 0, kept: 1, kept_in: [shared.issue])
      expect replies[1].body == manifest.body
      expect writer().get(shared.anns).body == picture(5700)
    } else {
      expect replies[0].body == reply_of(1, 5700, [shared.issue])
      expect_refusal(replies[1], 409, "not_approved")
    }
  })
}

test "an approval that races a removal never leaves a removed version to be sent" {
  with_team(team => {
    (shared, is_approval_late) = (team.shared_draft(), each(false, true))
    replies = simulate(only: [], () => tasks.map_index(2, i => {
      if i == 0 { return team.remove_anns() }
      if is_approval_late { wait(1s) }
      try_to_approve(shared.issue)
    }))

    expect replies[0].int_at("versions_removed") == 1
    sent = send_issue(writer(), shared.issue)
    if replies[1].status() != 200 {
      expect_refusal(replies[1], 409, "changed")
      expect_refusal(sent, 409, "not_approved")
    } else if replies[0].int_at("reopened.size") == 1 {
      expect_refusal(sent, 409, "not_approved")
    } else {
      expect sent.int_at("total_score") == 40
    }
  })
}

test "two removals at once count each version once" {
  with_team(team => {
    issue = team.shared_draft().issue
    _ = approve_issue(issue)
    replies = simulate(only: [], () => tasks.map_index(2, _ => team.remove_anns().body))
    expect replies.sorted() == [copy nothing_removed, reply_of(1, 5700, [issue])]
  })
}

test "somebody else's upload of the same file stays" {
  with_team(team => {
    issue = empty_draft()
    _ = new_picture(team.ann, issue, "fete", 2850)
    bobs = new_picture(team.bob, issue, "fete", 2850)
    expect team.remove_anns().body == reply_of(1, 2850)
    wait(1h)
    expect writer().get(bobs).body == picture(2850)
  })
}
