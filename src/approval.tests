import server/scenarios
import ./scene { new_version, require_attachment, sample_issue, with_server, writer }

with scenarios

test "the plan attaches what fits, links the rest, and follows the limit to the byte" {
  with_server(() => {
    sample = sample_issue()
    shown = writer().get("{sample.issue}/plan")
    expect shown.int_at("total_score") == 4 and shown.int_at("attachments.0.encoded_bytes") == 822
    expect sample.small_photo.ends_with(shown.text_at("attachments.0.version_id"))
    url = "https://news.example/files/{shown.text_at("id")}/{shown.text_at("links.0.version_id")}"
    expect shown.text_at("links.0.line") == "handout: {url}\r\n"

    exact = shown.int_at("message_bytes")
    for (limit, links) in [(exact, 1), (exact - 1, 2), (100_000, 0)] {
      _ = writer().patch(sample.issue, "\{\"limit_bytes\":{limit}}")
      expect writer().get("{sample.issue}/plan").int_at("links.size") == links
    }
  })
}

test "a refusal names the unscored asset, or the limit that would be enough" {
  with_server(() => {
    issue = sample_issue().issue
    menu = new_version(writer(), issue, "menu", "x")
    unscored = writer().get("{issue}/plan")
    expect unscored.status() == 409 and unscored.text_at("field") == "menu"

    _ = writer().delete(menu)
    _ = require_attachment(issue, "handout")
    too_large = writer().get("{issue}/plan")
    expect too_large.status() == 409 and too_large.text_at("error") == "too_large"
    enough = too_large.text_at("message").words().filter_map(it => it.to_int())[0]
    _ = writer().patch(issue, "\{\"limit_bytes\":{enough}}")
    expect writer().get("{issue}/plan").int_at("message_bytes") == enough
  })
}
