import tasks
import server/scenarios { anonymous, kill, power_loss, Reply, start }
import ./scene {
  add_files, approve_issue, contributor, expect_refusal, fete_draft, fete_issue, fete_picture,
  fete_text, FileSizes, join_parts, link_path, mailer, map_picture, new_issue, Sample, sample_issue,
  send_issue, sent_week, try_every_edit, try_to_approve, week_draft, week_issue, with_server,
  writer,
}

with scenarios

test "the sender gets nothing until an issue is approved and marked as sent" {
  with_server(() => {
    (issue, sender) = (sample_issue().issue, mailer())
    expect sender.get("/outbox").int_at("issues.size") == 0
    expect_refusal(send_issue(sender, issue), 409, "not_approved")

    approved = approve_issue(issue)
    file = "{issue}/files/{approved.text_at("attachments.0.version_id")}"
    expect issue.ends_with(sender.get("/outbox").text_at("issues.0.id"))
    expect sender.get("{issue}/manifest").status() == 409 and sender.get(file).status() == 409

    expect send_issue(sender, issue).body == approved.body
    expect sender.get("{issue}/manifest").body == approved.body and sender.get(file).status() == 200
    expect sender.get("/outbox").int_at("issues.size") == 0
    expect writer().get(issue).is_time_near("sent_at", 0s)
  })
}

test "the outbox lists issues in the order they were started, whichever was approved first" {
  with_server(() => {
    issues = [new_issue(title: "Week 1"), new_issue(title: "Week 2")]
    for issue in reverse issues { _ = approve_issue(issue) }
    outbox = mailer().get("/outbox")
    expect outbox.text_at("issues.0.title") == "Week 1"
      and outbox.text_at("issues.1.title") == "Week 2"
  })
}

test "a mail that's built from the manifest has exactly the size that it gives" {
  with_server(() => {
    (issue, sender) = (sample_issue().issue, mailer())
    (limit, links) = each((1000, 2), (2000, 1), (100_000, 0))
    _ = writer().patch(issue, "\{\"limit_bytes\":{limit}}")
    _ = approve_issue(issue)
    manifest = send_issue(sender, issue)
    expect manifest.int_at("links.size") == links
      and manifest.int_at("attachments.size") == 2 - links

    message =
      "x".repeat(100) + join_parts(manifest, (_, id) => sender.get("{issue}/files/{id}").bytes())
    expect message.size == manifest.int_at("message_bytes") and message.size <= limit
  })
}

test "a sent issue's files are just those that it attaches or links, even for a writer" {
  with_server(() => {
    ((issue, unscored), sender) = (sent_week(), mailer())
    manifest = sender.get("{issue}/manifest")
    for (entry, contents) in [("attachments.0", fete_picture()), ("links.0", map_picture())] {
      file = sender.get("{issue}/files/{manifest.text_at("{entry}.version_id")}")
      expect file.status() == 200 and file.body == contents
    }

    for by in [sender, writer()] {
      expect by.get("{issue}/files/{unscored.last_bytes(32)}").status() == 404
    }

    expect writer().get(unscored).status() == 200
  })
}

test "a sent issue can't be edited, reopened or deleted" {
  with_server(() => {
    Sample { issue, handout, .. } = sample_issue()
    _ = approve_issue(issue)
    sent = send_issue(writer(), issue)
    expect_refusal(writer().delete("{issue}/approval"), 409, "already_sent")
    for refused in try_every_edit(issue, handout) { expect_refusal(refused, 409, "not_draft") }
    expect writer().get("{issue}/manifest").body == sent.body
  })
}

test "when two senders and a writer who reopens race, only one of them succeeds" {
  with_server(() => {
    (issue, senders) = (sample_issue().issue, [mailer(), mailer()])
    _ = approve_issue(issue)
    statuses = simulate(only: [], () => tasks.map_index(3, i => {
      if i == 2 { return writer().delete("{issue}/approval").status() }
      send_issue(senders[i], issue).status()
    }))

    expect statuses.sorted() is [200 | 204, 409, 409]
    expect writer().get(issue).text_at("stage") == if statuses.has(200) { "sent" } else { "draft" }
  })
}

fn expect_too_large(refusal: Reply, mail_bytes: Int) {
  expect_refusal(refusal, 409, "too_large")
  expect refusal.text_at("message").words().filter_map(it => it.to_int()) == [mail_bytes]
}

test "a mail that would outgrow its limit is refused, and goes once the writer makes room" {
  with_server(() => {
    (issue, sender) = (fete_issue(), mailer())
    expect_too_large(send_issue(sender, issue, 3000), 10_995)

    expect writer().delete("{issue}/approval").status() == 204
    _ = writer().patch(issue, `{"reserved_bytes":3000}`)
    approved = approve_issue(issue)
    expect approved.int_at("attachments.size") == 0
    expect_refusal(send_issue(sender, issue, 10_000), 409, "too_large")
    expect anonymous().get(link_path(approved)).status() == 404

    expect send_issue(sender, issue, 3000).status() == 200
    expect anonymous().get(link_path(approved)).body == fete_picture()
  })
}

type PartSize = Int where 0 <= it <= 5000

test "an issue is sent if its real mail fits the limit, and otherwise nothing changes" (
  sizes: FileSizes,
  reserved_bytes: PartSize,
  spare_bytes: PartSize,
  own_bytes: PartSize,
) {
  with_server(() => {
    limit = reserved_bytes + 1000 + spare_bytes
    issue = new_issue(limit, reserved_bytes)
    files = add_files(issue, sizes.map(it => Int(it)))
    approved = approve_issue(issue)
    rest_bytes = join_parts(approved, (asset, _) => files[asset]).size
    (shown, outbox) = (writer().get(issue).body, writer().get("/outbox"))
    expect outbox.int_at("issues.0.room_bytes") == limit - rest_bytes

    for tried in [limit - rest_bytes + 1, own_bytes, limit - rest_bytes] {
      reply = send_issue(writer(), issue, tried)
      if tried + rest_bytes <= limit {
        expect reply.status() == 200 and reply.body == approved.body
        return
      }

      expect_too_large(reply, tried + rest_bytes)
      expect writer().get(issue).body == shown and writer().get("/outbox").body == outbox.body
    }
  })
}

test "the outbox gives the boundary and the room, all of which a sender may use" {
  with_server(() => {
    (issue, sender) = (fete_issue(), mailer())
    (approved, outbox) = (writer().get("{issue}/plan"), sender.get("/outbox"))
    expect outbox.int_at("issues.0.room_bytes") == 2005
    expect outbox.json_at("issues.0.has_text") == "false"
    expect outbox.text_at("issues.0.boundary") == approved.text_at("boundary")

    expect_too_large(send_issue(sender, issue, 2006), 10_001)
    expect sender.get("/outbox").body == outbox.body
    sent = send_issue(sender, issue, 2005)
    expect sent.status() == 200 and sent.body == approved.body
    expect sent.int_at("reserved_bytes") == 500 and sent.int_at("message_bytes") == 8495
  })
}

test "an issue with no assets and no text needs just its reserve and its closing" {
  with_server(() => {
    (issue, sender) = (new_issue(limit_bytes: 100, reserved_bytes: 500), mailer())
    expect_too_large(writer().get("{issue}/plan"), 540)

    _ = writer().patch(issue, `{"limit_bytes":540}`)
    approved = approve_issue(issue)
    expect approved.int_at("message_bytes") == 540 and approved.int_at("total_score") == 0
    expect sender.get("/outbox").int_at("issues.0.room_bytes") == 500
    expect_too_large(send_issue(sender, issue, 501), 541)
    expect send_issue(sender, issue, 500).status() == 200
  })
}

test "a text comes out of the sender's room" {
  with_server(() => {
    (issue, sender) = (fete_draft(), mailer())
    _ = writer().put("{issue}/text", fete_text)
    (approved, outbox) = (approve_issue(issue), sender.get("/outbox"))
    expect outbox.json_at("issues.0.has_text") == "true"
    expect outbox.int_at("issues.0.room_bytes") == 1720

    expect_too_large(send_issue(sender, issue, 1721), 10_001)
    sent = send_issue(sender, issue, 1720)
    expect sent.status() == 200 and sent.body == approved.body
    expect sent.text_at("opening").size == 285
  })
}

test "the room that a sender saw doesn't outlast a new approval" {
  with_server(() => {
    (issue, sender) = (fete_issue(), mailer())
    expect sender.get("/outbox").int_at("issues.0.room_bytes") == 2005
    _ = writer().delete("{issue}/approval")
    _ = writer().patch(issue, `{"limit_bytes":8495}`)
    _ = approve_issue(issue)

    expect_too_large(send_issue(sender, issue, 2005), 10_000)
    expect sender.get("/outbox").int_at("issues.0.room_bytes") == 500
    expect send_issue(sender, issue, 500).status() == 200
  })
}

test "send needs a whole number of bytes, from a writer too" {
  with_server(() => {
    (issue, by) = (fete_issue(), each(mailer(), writer()))
    expect by.call_with_bytes("POST", "{issue}/send", "").status() == 400
    for body in ["", "\{}"] { expect by.post("{issue}/send", body).status() == 400 }
    for bytes in ["-1", "1.5", `"500"`, "null", "{(1 << 40) + 1}"] {
      expect by.post("{issue}/send", "\{\"own_bytes\":{bytes}}").status() == 400
    }

    expect_too_large(send_issue(by, issue, 1 << 40), (1 << 40) + 7995)
    expect writer().get(issue).text_at("stage") == "approved"
    expect send_issue(by, issue, 0).status() == 200
  })
}

test "a draft or a sent issue is refused for its stage, and not for its size" {
  with_server(() => {
    (draft, sent) = (new_issue(), fete_issue())
    _ = send_issue(writer(), sent)
    for (issue, code) in [(draft, "not_approved"), (sent, "already_sent")] {
      expect_refusal(send_issue(mailer(), issue, 999_999), 409, code)
    }
  })
}

test "a send that races a lower limit is only measured against the limit that it's sent with" {
  with_server(() => {
    (issue, sender) = (fete_issue(), mailer())
    statuses = simulate(only: [], () => tasks.map_index(2, i => {
      if i == 0 { return send_issue(sender, issue, 2005).status() }
      _ = writer().delete("{issue}/approval")
      _ = writer().patch(issue, `{"limit_bytes":8495}`)
      try_to_approve(issue).status()
    }))

    shown = writer().get(issue)
    outcome = (statuses[0], statuses[1], shown.text_at("stage"), shown.int_at("limit_bytes"))
    expect outcome is (200, 409, "sent", 10_000) | (409, 200, "approved", 8495)
  })
}

// The paths of the issues in one of the outbox's lists.
fn in_outbox(list: Str) -> List<Text> {
  outbox = writer().get("/outbox")
  List.filled_by(outbox.int_at("{list}.size"), i => "/issues/{outbox.text_at("{list}.{i}.id")}")
}

test "a sender that saw no text is refused once one has been approved" {
  with_server(() => {
    (issue, sender) = (week_draft(), mailer())
    _ = approve_issue(issue)
    expect sender.get("/outbox").json_at("issues.0.has_text") == "false"
    expect_refusal(send_issue(sender, issue, has_text: true), 409, "changed")

    _ = writer().delete("{issue}/approval")
    _ = writer().put("{issue}/text", fete_text)
    _ = approve_issue(issue)
    expect_refusal(send_issue(sender, issue, has_text: false), 409, "changed")
    expect sender.post("{issue}/send", `{"own_bytes":50,"has_text":"yes"}`).status() == 400
    expect in_outbox("issues") == [issue] and in_outbox("unconfirmed").is_empty()

    expect send_issue(sender, issue, has_text: true).status() == 200
    expect_refusal(send_issue(sender, issue, has_text: false), 409, "already_sent")
    expect send_issue(sender, week_issue()).status() == 200
    expect sender.post("{week_issue()}/send", `{"own_bytes":50,"has_text":null}`).status() == 200
  })
}

test "a send that races a text's arrival or deletion only succeeds if its sender was right" {
  with_server(() => {
    (had_text, stated) = (each(false, true), each(false, true))
    (issue, sender) = (fete_draft(), mailer())
    if had_text { _ = writer().put("{issue}/text", fete_text) }
    _ = approve_issue(issue)
    replies = simulate(only: [], () => tasks.map_index(2, i => {
      if i == 0 { return send_issue(sender, issue, has_text: stated) }
      _ = writer().delete("{issue}/approval")
      _ = if had_text {
        writer().delete("{issue}/text")
      } else {
        writer().put("{issue}/text", fete_text)
      }

      try_to_approve(issue)
    }))

    // A sender that lost the race tries again, without looking at the outbox.
    sent = if replies[0].status() == 200 {
      replies[0]
    } else {
      send_issue(sender, issue, has_text: stated)
    }

    was_right = stated == (writer().get("{issue}/text").status() == 200)
    if was_right { expect sent.status() == 200 } else { expect_refusal(sent, 409, "changed") }
    expect writer().get(issue).text_at("stage") == if was_right { "sent" } else { "approved" }
  })
}

test "a sender that lost an issue's id finds it after a restart, but isn't offered it as new" {
  with_server(() => {
    (a, b, sender) = (fete_issue(), fete_issue(), mailer())
    expect in_outbox("unconfirmed").is_empty()
    for issue in [b, a] { _ = send_issue(sender, issue) }
    kill()
    start([])

    expect in_outbox("issues").is_empty() and in_outbox("unconfirmed") == [a, b]
    for i, issue in [a, b] {
      (shown, outbox) = (writer().get(issue), sender.get("/outbox"))
      expect shown.json_at("mailed") == "false"
      expect outbox.text_at("unconfirmed.{i}.title") == "The fete"
      expect outbox.text_at("unconfirmed.{i}.sent_at") == shown.text_at("sent_at")
    }
  })
}

test "a confirmation is kept, can be repeated, and changes nothing else" {
  with_server(() => {
    (a, b, by) = (fete_issue(), fete_issue(), each(mailer(), writer()))
    for issue in [b, a] { _ = send_issue(by, issue) }
    (shown, manifest) = (writer().get(a).body, by.get("{a}/manifest").body)
    for _ in 0..2 { expect by.post("{a}/mailed", "").status() == 204 }
    power_loss()
    start([])

    expect in_outbox("issues").is_empty() and in_outbox("unconfirmed") == [b]
    expect writer().get(a).json_at("mailed") == "true"
    expect writer().get(a).body == shown.replace(`"mailed":false`, `"mailed":true`)
    expect by.get("{a}/manifest").body == manifest
    listed = contributor().get("/issues")
    expect listed.json_at("issues.0.mailed") == "false"
    expect listed.json_at("issues.1.mailed") == "true"
  })
}

test "only a sent issue can be confirmed, and only by a sender or a writer" {
  with_server(() => {
    sender = mailer()
    for issue in [new_issue(), fete_issue()] {
      expect_refusal(sender.post("{issue}/mailed", ""), 409, "not_sent")
      expect not writer().get(issue).contains("mailed")
    }

    expect not writer().get("/issues").contains("mailed")
    expect sender.post("/issues/unknown/mailed", "").status() == 404

    sent = fete_issue()
    _ = send_issue(sender, sent)
    expect contributor().post("{sent}/mailed", "").status() == 403
    expect anonymous().post("{sent}/mailed", "").status() == 401
    expect in_outbox("unconfirmed") == [sent]
  })
}

test "confirmed or not, an issue is sent for good, and keeps its files through a cleanup" {
  with_server(() => {
    (Sample { issue, handout, .. }, is_confirmed) = (sample_issue(), each(false, true))
    _ = approve_issue(issue)
    sent = send_issue(writer(), issue)
    if is_confirmed { _ = writer().post("{issue}/mailed", "") }

    expect_refusal(send_issue(writer(), issue), 409, "already_sent")
    expect_refusal(writer().delete("{issue}/approval"), 409, "already_sent")
    for refused in try_every_edit(issue, handout) { expect_refusal(refused, 409, "not_draft") }
    expect writer().post("{issue}/cleanup", "").int_at("versions_removed") == 1

    expect writer().get("{issue}/manifest").body == sent.body
    expect anonymous().get(link_path(sent)).body == "the handout ".repeat(500)
    file = writer().get("{issue}/files/{sent.text_at("attachments.0.version_id")}")
    expect file.body == "small photo ".repeat(50)
    expect in_outbox("issues").is_empty() and in_outbox("unconfirmed").has(issue) != is_confirmed
  })
}

test "whatever fails, an issue is in just one of the outbox's lists until it's confirmed" {
  with_server(() => {
    (issue, sender) = (fete_issue(), mailer())
    sent = simulate(() => send_issue(sender, issue))
    expect in_outbox("issues") + in_outbox("unconfirmed") == [issue]
    if sent.end is :status(200) { expect in_outbox("unconfirmed") == [issue] }
  })
}

test "whatever fails, an acknowledged confirmation is kept, and the issue isn't offered again" {
  with_server(() => {
    (issue, sender) = (fete_issue(), mailer())
    _ = send_issue(sender, issue)
    confirmed = simulate(() => sender.post("{issue}/mailed", ""))
    if confirmed.end is :status(204) { expect in_outbox("unconfirmed").is_empty() }
    expect in_outbox("issues").is_empty()
  })
}

test "a confirmation that races a send only counts if it's acknowledged" {
  with_server(() => {
    (issue, sender) = (fete_issue(), mailer())
    statuses = simulate(only: [], () => tasks.map_index(3, i => {
      if i == 0 { return send_issue(sender, issue).status() }
      writer().post("{issue}/mailed", "").status()
    }))

    expect statuses is [200, 204 | 409, 204 | 409]
    expect in_outbox("unconfirmed").has(issue) != statuses.has(204)
  })
}
