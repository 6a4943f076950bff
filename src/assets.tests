import tasks
import server/scenarios { anonymous, count_files_containing, power_loss, start, wait }
import ./scene {
  approve_issue, contributor, expect_refusal, give_score, link_path, new_issue, new_version,
  post_file, require_attachment, sample_issue, send_issue, try_to_approve, with_new_key,
  with_server, with_small_issues, writer,
}

with scenarios

test "each version of an asset comes back as it was uploaded, even after a power loss" {
  with_server(() => {
    (carl, issue) = (contributor(), new_issue())
    small = new_version(carl, issue, "map", [0, 255, 13, 10])
    _ = new_version(carl, issue, "map", "a larger map")
    power_loss()
    start([])
    listed = carl.get("{issue}/assets")
    expect listed.int_at("assets.size") == 1 and listed.int_at("assets.0.versions.1.bytes") == 12
    expect listed.text_at("assets.0.versions.0.media_type") == "image/png"
    expect carl.get(small).bytes() == [0, 255, 13, 10]
  })
}

test "an upload needs an issue, safe names, a file's type and some bytes" {
  with_server(() => {
    (carl, issue) = (contributor(), new_issue())
    expect post_file(carl, "/issues/nothing", "map", "x").status() == 404
    expect post_file(carl, issue, "map", "").status() == 400
    expect carl.post("{issue}/assets/a%0Ab/versions?file_name=a", "x", :text).status() == 400
    expect carl.post("{issue}/assets/a/versions?file_name=a%22b", "x", :text).status() == 400
    expect carl.post("{issue}/assets/a/versions?file_name=a", "x", :form).status() == 415
    expect carl.get("{issue}/assets").int_at("assets.size") == 0
  })
}

test "a media type keeps only its charset" {
  with_server(() => {
    issue = new_issue()
    for (header, saved) in [
      ("", "application/octet-stream"),  // The client leaves an empty header out.
      ("Image/SVG+XML", "image/svg+xml"),
      (`text/csv ; header=present;Charset="UTF-8"`, "text/csv; charset=utf-8"),
    ] {
      expect post_file(writer(), issue, "list", "x", header).text_at("media_type") == saved
    }

    for header in [
      " ", "png", "image/", "a/b/c", "multipart/mixed", "Message/rfc822", "a/b; charset=",
    ] {
      expect post_file(writer(), issue, "list", "x", header).status() == 415
    }
  })
}

test "a charset isn't read from inside another parameter's quotes" {
  with_server(() => {
    issue = new_issue()
    for (header, saved) in [
      (`text/csv; name="a;charset=utf-16"; charset=utf-8`, "text/csv; charset=utf-8"),
      (`image/png; name="a; charset=b c.png"`, "image/png"),
    ] {
      expect post_file(writer(), issue, "list", "x", header).text_at("media_type") == saved
    }
  })
}

test "an issue has at most 100 assets, of 16 versions each" {
  with_server(() => {
    (carl, issue) = (contributor(), new_issue())
    for i in 0..100 { expect post_file(carl, issue, "a{i}", "x").status() == 201 }
    expect_refusal(post_file(carl, issue, "another", "x"), 409, "too_many")
    for _ in 1..16 { expect post_file(carl, issue, "a0", "x").status() == 201 }
    expect_refusal(post_file(carl, issue, "a0", "x"), 409, "too_many")
  })
}

test "a key has at most 5,000 versions in unsent issues, even when its uploads race" {
  set_time_limit(5m)
  with_server(() => {
    (ann, bob, approved) = (contributor("ann"), contributor("bob"), new_issue())
    _ = new_version(ann, approved, "fete", "x", score: 80)
    _ = approve_issue(approved)
    drafts = List.filled_by(4, _ => new_issue())
    versions = List.filled_by(4999, i => new_version(ann, drafts[i % 4], "a{i / 64}", "x"))

    expect_refusal(post_file(ann, drafts[0], "map", "x"), 409, "too_many")
    start([])
    expect_refusal(post_file(ann, drafts[0], "map", "x"), 409, "too_many")
    for by in [bob, writer()] { expect post_file(by, drafts[0], "map", "x").status() == 201 }

    expect ann.delete(versions[0]).status() == 204
    replies = tasks.map_index(8, i => {
      post_file(ann.with_slow_body(1s), drafts[i % 4], "new{i}", "a slow upload")
    })

    expect replies.count(it => it.status() == 201) == 1
    for refusal in replies.filter(it => it.status() != 201) {
      expect_refusal(refusal, 409, "too_many")
    }

    expect send_issue(writer(), approved).status() == 200
    expect post_file(ann, drafts[0], "map", "x").status() == 201
    expect_refusal(post_file(ann, drafts[0], "map", "x"), 409, "too_many")
  })
}

test "an issue's files are limited to the byte, whoever uploads them, until some are deleted" {
  with_small_issues(1000, () => {
    (carl, cleo, issue) = (contributor(), contributor("cleo"), new_issue())
    first = new_version(carl, issue, "map", "x".repeat(600))
    expect_refusal(post_file(cleo, issue, "menu", "y".repeat(401)), 403, "over_quota")
    expect carl.get("{issue}/assets").int_at("assets.size") == 1
    expect post_file(cleo, issue, "menu", "y".repeat(400)).status() == 201
    expect post_file(carl, new_issue(), "map", "z".repeat(1000)).status() == 201

    _ = carl.delete(first)
    expect post_file(cleo, issue, "menu", "w".repeat(600)).status() == 201
  })
}

test "uploads that race for an issue's last bytes can't both have them" {
  with_small_issues(1000, () => {
    issue = new_issue()
    _ = post_file(writer(), issue, "map", "x".repeat(600))
    statuses = simulate(only: [], () => tasks.map_index(2, i => {
      post_file(writer(), issue, "menu{i}", "{i}".repeat(300)).status()
    }))

    expect statuses.sorted() == [201, 403]
    expect writer().get("{issue}/assets").int_at("assets.size") == 2
  })
}

test "deleting a draft frees its files" {
  with_server(() => {
    issue = new_issue()
    version = new_version(writer(), issue, "map", "the old map")
    expect count_files_containing("the old map") == 1
    expect writer().delete(issue).status() == 204
    wait(1h)
    expect writer().get(version).status() == 404 and count_files_containing("the old map") == 0
  })
}

test "only a writer scores a version, from 0 to 1000, and can take the score back" {
  with_server(() => {
    (carl, issue) = (contributor(), new_issue())
    version = new_version(carl, issue, "map", "x")
    expect carl.put("{version}/score", `{"score":5}`).status() == 403
    expect give_score(version, 1000).int_at("score") == 1000
    for score in [-1, 1001] { expect give_score(version, score).status() == 400 }
    expect give_score("{version}0", 5).status() == 404
    expect writer().put("{version}/score", `{}`).status() == 400
    expect carl.get("{issue}/assets").int_at("assets.0.versions.0.score") == 1000
    expect writer().put("{version}/score", `{"score":null}`).json_at("score") == "null"
  })
}

test "a contributor deletes only their own unscored versions" {
  with_server(() => {
    (carl, cleo, issue) = (contributor(), contributor("cleo"), new_issue())
    (scored, unscored) =
      (new_version(carl, issue, "map", "x"), new_version(carl, issue, "map", "y"))
    _ = give_score(scored, 0)
    expect carl.delete(scored).status() == 403 and cleo.delete(unscored).status() == 403
    expect carl.delete(unscored).status() == 204 and writer().delete(scored).status() == 204
    expect carl.get("{issue}/assets").int_at("assets.size") == 0
  })
}

test "an asset that must be attached outlasts its versions, until a writer deletes it" {
  with_server(() => {
    (carl, issue) = (contributor(), new_issue())
    version = new_version(carl, issue, "form", "x")
    expect require_attachment(issue, "form").status() == 200
    expect carl.delete(version).status() == 204
    expect carl.get("{issue}/assets").json_at("assets.0.must_attach") == "true"
    expect carl.delete("{issue}/assets/form").status() == 403
    expect writer().delete("{issue}/assets/form").status() == 204
    expect carl.get("{issue}/assets").int_at("assets.size") == 0
  })
}

test "an asset that was left empty still holds up its issue after an upload is taken back" {
  with_server(() => {
    (carl, issue) = (contributor(), new_issue())
    first = new_version(carl, issue, "form", "last year's form")
    _ = require_attachment(issue, "form")
    _ = carl.delete(first)
    _ = writer().patch("{issue}/assets/form", `{"must_attach":false}`)

    expect carl.delete(new_version(carl, issue, "form", "the wrong file")).status() == 204
    expect_refusal(try_to_approve(issue), 409, "unscored", field: "form")
  })
}

test "a cleanup frees only the versions that a sent issue didn't use" {
  with_server(() => {
    sample = sample_issue()
    _ = approve_issue(sample.issue)
    expect_refusal(writer().post("{sample.issue}/cleanup", ""), 409, "not_sent")
    link = link_path(send_issue(writer(), sample.issue))

    expect writer().post("{sample.issue}/cleanup", "").body
      == `{"versions_removed":1,"bytes_freed":6000}`
    expect writer().post("{sample.issue}/cleanup", "").int_at("versions_removed") == 0
    wait(1h)
    expect count_files_containing("large photo") == 0
    expect writer().get(sample.small_photo).status() == 200
    expect anonymous().get(link).body == "the handout ".repeat(500)
  })
}

test "a link outlives a draft with the same file, and the key of whoever uploaded it" {
  with_server(() => {
    (carl, key) = with_new_key("carl", "contributor")
    (issue, draft, contents) = (new_issue(), new_issue(), "a map ".repeat(1000))
    _ = new_version(carl, issue, "map", contents, score: 1)
    _ = new_version(carl, draft, "map", contents)
    _ = approve_issue(issue)
    link = link_path(send_issue(writer(), issue))

    expect writer().delete(draft).status() == 204 and writer().delete(key).status() == 204
    wait(1h)
    expect anonymous().get(link).body == contents
  })
}
