import server/scenarios { power_loss, start }
import ./scene {
  approve_issue, contributor, empty_draft, expect_refusal, fete_draft, fete_text, mailer, new_issue,
  put_text, send_issue, with_server, writer,
}

with scenarios

const shown_fete_text =
  `{"subject":"Week 1","plain":"Dear reader,\nSee you at the fête.\n","html":null}`

test "a text comes back as it was given, even after a power loss, and is replaced whole" {
  with_server(() => {
    issue = new_issue()
    expect put_text(issue, " Fête ", "a \r\n\tb\rc\n", "<p>Hi</p>").status() == 204
    power_loss()
    start([])
    expect writer().get("{issue}/text").body
      == `{"subject":" Fête ","plain":"a \r\n\tb\rc\n","html":"<p>Hi</p>"}`

    expect writer().put("{issue}/text", each(fete_text, shown_fete_text)).status() == 204
    expect writer().get("{issue}/text").body == shown_fete_text
  })
}

test "there's no text before one is set, or once it or its draft is deleted" {
  with_server(() => {
    issue = new_issue()
    for _ in 0..2 {
      for refusal in [writer().get("{issue}/text"), writer().delete("{issue}/text")] {
        expect_refusal(refusal, 404, "no_text")
      }

      _ = writer().put("{issue}/text", fete_text)
      expect writer().delete("{issue}/text").status() == 204
    }

    _ = writer().put("{issue}/text", fete_text)
    _ = writer().delete(issue)
    expect writer().get("{issue}/text").status() == 404
    expect writer().put("{issue}/text", fete_text).status() == 404
  })
}

test "a bad field is named, and the earlier text stays" {
  with_server(() => {
    (issue, too_long) = (new_issue(), "é".repeat(100_000) + "a")
    _ = writer().put("{issue}/text", fete_text)
    for (field, refusal) in [
      ("subject", put_text(issue, "", "Hi")),
      ("subject", put_text(issue, "a".repeat(201), "Hi")),
      ("subject", put_text(issue, "a\r\nBcc: x@example.com", "Hi")),
      ("subject", put_text(issue, "a\u{1f}", "Hi")),
      ("subject", put_text(issue, "a\u{7f}", "Hi")),
      ("subject", writer().put("{issue}/text", `{"plain":"Hi"}`)),
      ("plain", writer().put("{issue}/text", `{"subject":"Hi"}`)),
      ("plain", put_text(issue, "Hi", "")),
      ("plain", put_text(issue, "Hi", too_long)),
      ("html", put_text(issue, "Hi", "Hi", "")),
      ("html", put_text(issue, "Hi", "Hi", too_long)),
    ] {
      expect refusal.status() == 400 and refusal.text_at("field") == field
    }

    expect writer().get("{issue}/text").body == shown_fete_text
  })
}

test "the longest text is accepted with every character escaped" {
  with_server(() => {
    (issue, subject, body) = (new_issue(), `\ud83c\udf89`.repeat(200), `\u0061`.repeat(200_000))
    form = "\{\"subject\":\"{subject}\",\"plain\":\"{body}\",\"html\":\"{body}\"}"
    expect writer().put("{issue}/text", form).status() == 204
    shown = writer().get("{issue}/text")
    expect shown.text_at("subject") == "🎉".repeat(200)
    expect shown.text_at("plain") == "a".repeat(200_000)
      and shown.text_at("html") == "a".repeat(200_000)
  })
}

test "only a writer sees or changes a text" {
  with_server(() => {
    (issue, other) = (new_issue(), each(contributor(), mailer()))
    (shown, listed) = (writer().get(issue).body, writer().get("/issues").body)
    _ = writer().put("{issue}/text", fete_text)
    expect other.get("{issue}/text").status() == 403
    expect other.put("{issue}/text", fete_text).status() == 403
    expect other.delete("{issue}/text").status() == 403
    expect writer().get(issue).body == shown and writer().get("/issues").body == listed
  })
}

test "a text is fixed once it's approved, and outlasts a reopening and other edits" {
  with_server(() => {
    (issue, is_sent) = (fete_draft(), each(false, true))
    _ = writer().put("{issue}/text", fete_text)
    _ = approve_issue(issue)
    if is_sent { _ = send_issue(writer(), issue) }
    for refusal in [put_text(issue, "Hi", "Hi"), writer().delete("{issue}/text")] {
      expect_refusal(refusal, 409, "not_draft")
    }

    expect writer().get("{issue}/text").body == shown_fete_text
    if not is_sent {
      expect writer().delete("{issue}/approval").status() == 204
      expect writer().patch(issue, `{"title":"Week 2"}`).status() == 200
      expect writer().get("{issue}/text").body == shown_fete_text
    }
  })
}

test "a text's request may have 4 MiB, and no more" {
  with_server(() => {
    (issue, padded) = (empty_draft(), fete_text + " ".repeat(4_194_304 - fete_text.size))
    expect writer().put("{issue}/text", padded).status() == 204
    expect writer().put("{issue}/text", padded.replace("Week 1", "Week 2") + " ").status() == 413
    expect writer().get("{issue}/text").text_at("subject") == "Week 1"
  })
}
