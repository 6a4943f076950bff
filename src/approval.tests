import tasks
import server/scenarios { kill, Reply, start }
import ./scene {
  approve_issue, expect_refusal, fete_draft, fete_text, give_score, link_path, new_issue,
  new_version, post_file, put_text, require_attachment, Sample, sample_issue, send_issue,
  try_every_edit, try_to_approve, with_server, writer,
}

with scenarios

test "the plan attaches what fits, links the rest, and follows the limit to the byte" {
  with_server(() => {
    sample = sample_issue()
    shown = writer().get("{sample.issue}/plan")
    expect shown.int_at("total_score") == 4 and shown.int_at("attachments.0.encoded_bytes") == 822
    expect sample.small_photo.ends_with(shown.text_at("attachments.0.version_id"))
    url = "https://news.example/files/{shown.text_at("id")}/{shown.text_at("links.0.version_id")}"
    expect shown.text_at("links.0.line") == "handout: {url}\r\n"

    exact = shown.int_at("message_bytes")
    for (limit, links) in [(exact, 1), (exact - 1, 2), (100_000, 0)] {
      _ = writer().patch(sample.issue, "\{\"limit_bytes\":{limit}}")
      expect writer().get("{sample.issue}/plan").int_at("links.size") == links
    }
  })
}

test "a refusal names the unscored asset, or the limit that would be enough" {
  with_server(() => {
    issue = sample_issue().issue
    menu = new_version(writer(), issue, "menu", "x")
    expect_refusal(writer().get("{issue}/plan"), 409, "unscored", field: "menu")

    _ = writer().delete(menu)
    _ = require_attachment(issue, "handout")
    too_large = writer().get("{issue}/plan")
    expect_refusal(too_large, 409, "too_large")
    enough = too_large.text_at("message").words().filter_map(it => it.to_int())[0]
    _ = writer().patch(issue, "\{\"limit_bytes\":{enough}}")
    expect writer().get("{issue}/plan").int_at("message_bytes") == enough
  })
}

test "an approved issue can't be edited until it's reopened" {
  with_server(() => {
    Sample { issue, handout, .. } = sample_issue()
    previewed = writer().get("{issue}/plan").body
    expect approve_issue(issue).body == previewed
    expect writer().get(issue).text_at("stage") == "approved"
    for refused in try_every_edit(issue, handout) { expect_refusal(refused, 409, "not_draft") }
    expect writer().get("{issue}/plan").body == previewed

    expect writer().delete("{issue}/approval").status() == 204
    expect give_score(handout, 1).status() == 200
  })
}

test "an issue that doesn't fit can't be approved" {
  with_server(() => {
    issue = sample_issue().issue
    _ = require_attachment(issue, "handout")
    expect_refusal(try_to_approve(issue), 409, "too_large")
    expect writer().get(issue).text_at("stage") == "draft"
  })
}

test "an edit that races an approval is either refused or counted" {
  with_server(() => {
    issue = sample_issue().issue
    edit_number = each(0..3)
    statuses = simulate(only: [], () => tasks.map_index(2, i => match (i, edit_number) {
      (0, _) => try_to_approve(issue).status()
      (_, 0) => post_file(writer(), issue, "late", "x").status()
      (_, 1) => require_attachment(issue, "handout").status()
      else => writer().patch(issue, `{"limit_bytes":200}`).status()
    }))

    // Each of those edits leaves the issue without a plan, so they can't both succeed.
    expect statuses.sorted() is [200 | 201, 409]
  })
}

// Each of these gives a sample issue another plan.
type Edit = rescore | unscore | delete_version | delete_asset | raise_limit | set_text

fn Edit.send(self, sample: Sample) -> Reply {
  match self {
    :rescore => give_score(sample.small_photo, 5)
    :unscore => writer().put("{sample.small_photo}/score", `{"score":null}`)
    :delete_version => writer().delete(sample.small_photo)
    :delete_asset => writer().delete("{sample.issue}/assets/handout")
    :raise_limit => writer().patch(sample.issue, `{"limit_bytes":100000}`)
    :set_text => writer().put("{sample.issue}/text", fete_text)
  }
}

test "an approval that races a new score, a text or a deletion never saves a stale plan" {
  with_server(() => {
    (sample, change) = (sample_issue(), each(Edit.all))
    earlier_plan = writer().get("{sample.issue}/plan").body
    [approval, edited] = simulate(only: [], () => tasks.map_index(2, i => {
      if i == 0 { try_to_approve(sample.issue) } else { change.send(sample) }
    })) else panic("there are two replies")

    if edited.status() >= 300 {
      expect_refusal(edited, 409, "not_draft")
      expect approval.body == earlier_plan
    } else if approval.status() != 200 {
      expect_refusal(approval, 409, "changed")
      expect writer().get(sample.issue).text_at("stage") == "draft"
    } else {
      _ = writer().delete("{sample.issue}/approval")
      expect approval.body == writer().get("{sample.issue}/plan").body
      expect approval.body != earlier_plan
    }
  })
}

test "an approval that's retried with its key gets the first reply" {
  with_server(() => {
    (issue, retrying) = (sample_issue().issue, writer().with_header("idempotency-key", "k"))
    first = retrying.post("{issue}/approval", "")
    expect first.status() == 200 and retrying.post("{issue}/approval", "").body == first.body
  })
}

test "an approved manifest keeps its addresses when PUBLIC_URL changes, until it's reopened" {
  with_server(() => {
    (kept, reopened) = (sample_issue().issue, sample_issue().issue)
    approved = approve_issue(kept)
    path = link_path(approve_issue(reopened))
    kill()
    start(["PUBLIC_URL=https://moved.example/news"])

    expect approved.text_at("links.0.url").starts_with("https://news.example/files/")
    expect writer().get("{kept}/plan").body == approved.body
    expect send_issue(writer(), kept).body == approved.body
    expect writer().get("{kept}/manifest").body == approved.body

    _ = writer().delete("{reopened}/approval")
    expect writer().get("{reopened}/plan").text_at("links.0.url")
      == "https://moved.example/news{path}"
  })
}

test "links and attachments are each in the order of their assets' names" {
  with_server(() => {
    issue = new_issue()
    for i, name in ["b", "a9", "C", "a10", "a"] {
      _ = new_version(writer(), issue, name, "x".repeat(100 * (i + 1)), score: i + 1)
      _ = new_version(writer(), issue, "{name}_big", "x".repeat(5000), score: i + 1)
    }

    shown = approve_issue(issue)
    expect asset_names(shown, "attachments") == "C a a10 a9 b"
    expect asset_names(shown, "links") == "C_big a10_big a9_big a_big b_big"
  })
}

fn asset_names(manifest: Reply, list: Str) -> Text {
  List
    .filled_by(manifest.int_at("{list}.size"), i => manifest.text_at("{list}.{i}.asset"))
    .join(" ")
}

test "the plan counts the text that the issue has now" {
  with_server(() => {
    issue = fete_draft()
    without_text = writer().get("{issue}/plan")
    expect without_text.int_at("message_bytes") == 8495 and not without_text.contains("opening")

    _ = put_text(issue, "Week 1", "Dear reader,\nSee you at the fête.\n", `<p class="a">Hi</p>`)
    with_html = writer().get("{issue}/plan")
    expect with_html.text_at("opening").size == 609 and with_html.int_at("message_bytes") == 9104
    expect with_html.text_at("opening").contains("<p class=3D\"a\">Hi</p>\r\n")

    _ = writer().put("{issue}/text", fete_text)
    shown = writer().get("{issue}/plan")
    expect shown.text_at("opening").size == 285 and shown.int_at("message_bytes") == 8780
    expect shown.text_at("opening").contains("\r\n--{shown.text_at("boundary")}\r\n")
    expect shown.text_at("opening")
      .ends_with("quoted-printable\r\n\r\nDear reader,\r\nSee you at the f=C3=AAte.\r\n\r\n")

    _ = writer().delete("{issue}/text")
    expect writer().get("{issue}/plan").body == without_text.body
  })
}

test "a picture is attached only if it fits beside the text" {
  with_server(() => {
    issue = fete_draft()
    _ = writer().put("{issue}/text", fete_text)
    for (limit, attached) in [(8780, 1), (8779, 0)] {
      _ = writer().patch(issue, "\{\"limit_bytes\":{limit}}")
      expect writer().get("{issue}/plan").int_at("attachments.size") == attached
    }

    _ = require_attachment(issue, "fete")
    refusal = writer().get("{issue}/plan")
    expect_refusal(refusal, 409, "too_large")
    expect refusal.text_at("message").words().has("8780")
    _ = writer().delete("{issue}/text")
    expect writer().get("{issue}/plan").int_at("message_bytes") == 8495
  })
}

test "a long text is counted as it's encoded" {
  with_server(() => {
    issue = new_issue(limit_bytes: 1_000_000, reserved_bytes: 500)
    form = `{"subject":"Week 1","plain":"` + `\u00e9`.repeat(100_000) + `"}`
    expect writer().put("{issue}/text", form).status() == 204
    shown = writer().get("{issue}/plan")
    expect shown.text_at("opening").size == 624_241 and shown.int_at("message_bytes") == 624_781
  })
}
