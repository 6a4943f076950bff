// Tests of the whole service: who may use each route, and what survives a failure.
import tasks
import server/access_test { Customer }
import server/request_search
import server/scenarios { anonymous, Reply, TestClient, wait }
import ./scene {
  approve_issue, contributor, link_path, mailer, new_issue, new_version, post_file, put_text,
  sample_issue, send_issue, with_new_key, with_server, with_server_at, writer,
}

with scenarios

fn once(client: TestClient, key: Str) -> TestClient { client.with_header("idempotency-key", key) }

// The simulated network gives 40001 to the first listener that asks for any free port.
test "the service starts even on the port that its second server would be given" {
  with_server_at(40_001, () => {
    expect anonymous().with_port(40_001).get("/healthz").status() == 200
  })
}

test "whatever fails, an acknowledged upload is kept and a retry doesn't add it twice" {
  with_server(() => {
    issue = new_issue()
    first = simulate(() => post_file(once(writer(), "k"), issue, "map", "a map"))
    id = post_file(once(writer(), "k"), issue, "map", "a map").text_at("id")
    if first.end is :status(201) { expect first.text_at("id") == id }
    expect writer().get("{issue}/assets").int_at("assets.0.versions.size") == 1
    expect writer().get("{issue}/assets/map/versions/{id}").body == "a map"
  })
}

test "whatever fails, once a sender has a manifest, its link works after a cleanup" {
  with_server(() => {
    issue = sample_issue().issue
    approved = approve_issue(issue)
    sent = simulate(() => {
      reply = send_issue(once(writer(), "k"), issue)
      _ = writer().post("{issue}/cleanup", "")
      reply
    })

    link = link_path(approved)
    if sent.end is :status(200) {
      expect anonymous().get(link).body == "the handout ".repeat(500)
    }

    expect send_issue(once(writer(), "k"), issue).body == approved.body
    expect anonymous().get(link).body == "the handout ".repeat(500)
  })
}

test "a send that's retried after a confirmation gets the first reply, and doesn't undo it" {
  with_server(() => {
    issue = sample_issue().issue
    _ = approve_issue(issue)
    first = send_issue(once(writer(), "k"), issue)
    _ = writer().post("{issue}/mailed", "")
    expect send_issue(once(writer(), "k"), issue).body == first.body
    expect writer().get(issue).json_at("mailed") == "true"
  })
}

test "an approval or a send that's retried gets the first reply, even with the longest text" {
  with_server(() => {
    // The first makes the largest opening, and the second takes the most room in JSON.
    body = each("é".repeat(100_000), "\n".repeat(200_000))
    issue = new_issue(limit_bytes: 2_000_000)
    _ = put_text(issue, "Week 1", body, body)
    approved = once(writer(), "a").post("{issue}/approval", "")
    expect approved.status() == 200 and approved.body.size > 1_248_000
    expect once(writer(), "a").post("{issue}/approval", "").body == approved.body
    for _ in 0..2 {
      expect send_issue(once(writer(), "s"), issue).body == approved.body
    }
  })
}

test "uploads that race for an asset's last places can't overfill it, and none is lost" {
  with_server(() => {
    issue = new_issue()
    for _ in 0..14 { _ = post_file(writer(), issue, "map", "x") }
    statuses = simulate(
      only: [],
      () => tasks.map_index(3, _ => post_file(writer(), issue, "map", "y").status()),
    )
    expect statuses.sorted() == [201, 201, 409]
    expect writer().get("{issue}/assets").int_at("assets.0.versions.size") == 16
  })
}

test "a slow upload is refused if its key is revoked, or its issue approved, before it ends" {
  with_server(() => {
    (issue, (carl, key)) = (new_issue(), with_new_key("carl", "contributor"))
    (method, path, refusal) = each(("DELETE", key, 401), ("POST", "{issue}/approval", 409))
    statuses = tasks.map_index(2, i => {
      if i == 0 {
        return post_file(carl.with_slow_body(10s), issue, "map", "a map ".repeat(100)).status()
      }

      wait(5s)
      writer().call(method, path, "").status()
    })

    expect statuses[0] == refusal and statuses[1] < 300
    expect writer().get("{issue}/assets").int_at("assets.size") == 0
  })
}

// `leavers` may still use whatever is shared, so a revoked key has to be listed as refused too.
fn revoked(name: Str, role: Str) -> TestClient {
  (holder, key) = with_new_key(name, role)
  _ = writer().delete(key)
  holder
}

// Makes a team, an issue at each stage, and one more that has been mailed.
fn set_up_team(name: Str) -> Customer {
  (carl, sender) = (contributor("{name} carl"), mailer())
  for stage in 0..4 {
    issue = new_issue(limit_bytes: 1000, title: "{name} week {stage}")
    _ = new_version(carl, issue, "{name}-map", name.repeat(1000), score: 2)
    _ = put_text(issue, "{name} news", "Dear {name}", "<p>Dear {name}</p>")
    if stage >= 1 { _ = approve_issue(issue) }
    if stage >= 2 { _ = anonymous().get(link_path(send_issue(sender, issue))) }
    if stage == 3 { _ = sender.post("{issue}/mailed", "") }
  }

  (leaver, key) = with_new_key("{name} leaver", "contributor")
  draft = new_issue(title: "{name} draft")
  _ = leaver.get(new_version(leaver, draft, "{name}-menu", name))
  Customer {
    people: [writer(), carl, sender],
    refused: [
      (revoked("{name} old contributor", "contributor"), "/* except /files/* /healthz"),
      (revoked("{name} old sender", "sender"), "/* except /files/* /healthz"),
      (carl, "/keys/*"),
      (carl, "/outbox"),
      (carl, "POST /issues"),
      (carl, "PATCH DELETE /issues/:id"),
      (carl, "/issues/:id/* except /issues/:id /issues/:id/assets/*"),
      (carl, "PATCH DELETE /issues/:id/assets/:name"),
      (carl, "/issues/:id/assets/:name/versions/:version_id/score"),
      (
        sender,
        "/* except /outbox /issues/:id/send /issues/:id/mailed /issues/:id/manifest /issues/:id/mail /issues/:id/files/* /files/* /healthz",
      ),
    ],
    leavers: [(leaver, writer().new_request("DELETE", key, ""))],
  }
}

// One server is for one newsletter, so everything is shared, and only the roles are tested.
test "each role is refused the routes that aren't for it" {
  set_time_limit(5m)

  // No customer can reach the second server's route, which test/stored_files.py tries instead.
  access_test.run(with_server, set_up_team, [:shared("/*"), :untested("/stored/*")])
}

test "no sequence of requests breaks a rule or gets a 500" (seed: request_search.Seed) {
  set_time_limit(120s)
  request_search.run(with_server, seed, set_up_team)
}
