import tasks
import extra/mime
import server/scenarios { anonymous, day, power_loss, Reply, start, wait }
import ./scene {
  add_files, approve_issue, contributor, expect_refusal, fete_draft, fete_picture, fete_text,
  FileSizes, join_parts, link_path, mailer, new_issue, new_version, put_text, require_attachment,
  Sample, sample_issue, send_issue, with_server, writer,
}

with scenarios

test "the sender gets the mail that the writer saw, from when it's sent and ever after" {
  with_server(() => {
    (issue, sender) = (fete_draft(), mailer())
    _ = writer().put("{issue}/text", fete_text)
    previewed = writer().get("{issue}/mail")
    expect previewed.header("content-type") == "message/rfc822"
    expect previewed.header("content-length") == "8280" and previewed.body.size == 8280

    _ = approve_issue(issue)
    expect writer().get("{issue}/mail").body == previewed.body
    expect_refusal(sender.get("{issue}/mail"), 409, "not_sent")
    expect send_issue(sender, issue, 1720).status() == 200
    expect sender.get("{issue}/mail").body == previewed.body

    expect writer().post("{issue}/cleanup", "").status() == 200
    expect sender.post("{issue}/mailed", "").status() == 204
    wait(day * 365)
    power_loss()
    start([])
    for by in [sender, writer()] { expect by.get("{issue}/mail").body == previewed.body }
  })
}

test "a sent mail outlasts the cleanup of its other versions, and a new PUBLIC_URL" {
  with_server(() => {
    issue = sample_issue().issue
    _ = writer().patch(issue, `{"limit_bytes":2300}`)
    _ = writer().put("{issue}/text", fete_text)
    approved = approve_issue(issue)
    expect approved.int_at("links.size") == 1 and approved.int_at("attachments.size") == 1
    previewed = writer().get("{issue}/mail").body

    _ = send_issue(writer(), issue)
    expect writer().post("{issue}/cleanup", "").int_at("versions_removed") == 1
    power_loss()
    start(["PUBLIC_URL=https://moved.example"])
    expect mailer().get("{issue}/mail").body == previewed
  })
}

test "a draft's mail follows its plan, and fetching it changes nothing" {
  with_server(() => {
    issue = fete_draft()
    _ = writer().put("{issue}/text", fete_text)
    _ = writer().patch(issue, `{"limit_bytes":8779}`)
    (shown, planned) = (writer().get(issue).body, writer().get("{issue}/plan"))
    expect writer().get("{issue}/mail").body.contains(planned.text_at("links.0.line"))
    expect anonymous().get(link_path(planned)).status() == 404
    expect writer().get(issue).body == shown

    _ = require_attachment(issue, "fete")
    too_large = writer().get("{issue}/mail")
    expect_refusal(too_large, 409, "too_large")
    expect too_large.text_at("message").words().has("8780")

    _ = new_version(writer(), issue, "menu", "x")
    expect_refusal(writer().get("{issue}/mail"), 409, "unscored")
    expect writer().get("{issue}/mail").body == writer().get("{issue}/plan").body

    _ = writer().delete("{issue}/text")
    expect_refusal(writer().get("{issue}/mail"), 404, "no_text")
  })
}

test "the caller is checked before the text, at every stage" {
  with_server(() => {
    (issue, sender, has_text) = (fete_draft(), mailer(), each(false, true))
    if has_text { _ = writer().put("{issue}/text", fete_text) }
    for stage in 0..3 {
      if stage == 1 { _ = approve_issue(issue) }
      if stage == 2 { _ = send_issue(sender, issue) }
      expect anonymous().get("{issue}/mail").status() == 401
      expect contributor().get("{issue}/mail").status() == 403
      if stage < 2 { expect_refusal(sender.get("{issue}/mail"), 409, "not_sent") }

      reply = (if stage < 2 { writer() } else { sender }).get("{issue}/mail")
      if has_text { expect reply.status() == 200 } else { expect_refusal(reply, 404, "no_text") }
    }

    expect_refusal(sender.get("/issues/unknown/mail"), 404, "not_found")
  })
}

test "a mail reader finds the two alternatives and the picture, whatever the text imitates" {
  with_server(() => {
    issue = fete_draft()
    boundary = writer().get("{issue}/plan").text_at("boundary")
    plain = each("Dear reader,\r\nSee you at the fête.\r\n", "--{boundary}\r\n\r\n--{boundary}--")
    _ = put_text(issue, "Week 1", plain, `<p class="a">Hi</p>`)

    message = writer().get("{issue}/mail").body
    (parsed, problems) = mime.parse(message, mime.Limits {})
    expect problems.is_empty() and parsed.parts.size == 2
    expect parsed.parts[0].parts.map(it => it.text_strict()) == [plain, `<p class="a">Hi</p>`]
    expect parsed.parts[1].headers.file_name() == "fete.jpg"
    expect parsed.parts[1].decoded_body_strict() == fete_picture().bytes
  })
}

fn expect_exact_mail(text: state.IssueText, sizes: [Int], spare_bytes: Int) {
  issue = new_issue(limit_bytes: 1 << 30)
  _ = put_text(issue, text.subject, text.plain, text.html.map(it => it[..]))

  // The 1,000 bytes are for the links.
  limit = writer().get("{issue}/plan").int_at("message_bytes") + 1000 + spare_bytes
  _ = writer().patch(issue, "\{\"limit_bytes\":{limit}}")
  files = add_files(issue, sizes)

  (manifest, message) = (writer().get("{issue}/plan"), writer().get("{issue}/mail"))
  expect message.body
    == manifest.text_at("opening") + join_parts(manifest, (asset, _) => files[asset])
  expect message.header("content-length") == "{message.body.size}"
  expect message.body.size + 100 == manifest.int_at("message_bytes") <= limit
}

type SpareBytes = Int where 0 <= it <= 8000

test "any mail is its manifest's parts, and has the size that was planned" (
  text: state.IssueText,
  sizes: FileSizes,
  spare_bytes: SpareBytes,
) {
  with_server(() => expect_exact_mail(text, sizes.map(it => Int(it)), spare_bytes))
}

test "a file may end anywhere in a line, or in one of the chunks that it's read in" {
  with_server(() => {
    (text, edge) = (state.IssueText { subject: "Hi", plain: "Hi" }, each(57, 65_536, 57 * 5000))
    expect_exact_mail(text, [edge - 1, edge, edge + 1], 2_000_000)
  })
}

test "a mail that races an edit is from before or after it, unless its file has just gone" {
  with_server(() => {
    (Sample { issue, large_photo, .. }, edits_text) = (sample_issue(), each(false, true))
    _ = writer().patch(issue, `{"limit_bytes":100000}`)
    _ = writer().put("{issue}/text", fete_text)
    earlier = writer().get("{issue}/mail").body
    replies = simulate(only: [], () => tasks.map_index(2, i => match (i, edits_text) {
      (0, _) => writer().get("{issue}/mail")
      (_, true) => put_text(issue, "Week 2", "Hi")
      else => writer().delete(large_photo)
    }))

    later = writer().get("{issue}/mail").body
    expect replies[1].status() == 204 and later != earlier
    if edits_text or replies[0].status() != 503 {
      expect replies[0].body == earlier or replies[0].body == later
    }
  })
}

test "whatever fails, a sender only gets the mail that was approved, once it's sent" {
  with_server(() => {
    (issue, sender) = (fete_draft(), mailer())
    _ = writer().put("{issue}/text", fete_text)
    _ = approve_issue(issue)
    previewed = writer().get("{issue}/mail").body
    fetched = simulate(() => {
      _ = send_issue(sender, issue)
      sender.get("{issue}/mail")
    })

    if fetched.end is :status(200) {
      expect fetched.body == previewed and writer().get(issue).text_at("stage") == "sent"
    }

    _ = send_issue(sender, issue)
    expect sender.get("{issue}/mail").body == previewed
  })
}
