import server/scenarios { anonymous, day, power_loss, start, wait }
import ./scene { link_path, Sample, sample_issue, with_server, writer }

with scenarios

test "a link works from when its issue is sent, and still does a year and a power loss later" {
  with_server(() => {
    issue = sample_issue().issue
    link = link_path(writer().get("{issue}/plan"))
    unknown = anonymous().get("/files/0/0")
    expect unknown.status() == 404 and anonymous().get(link).body == unknown.body
    _ = writer().post("{issue}/approval", "")
    expect anonymous().get(link).body == unknown.body

    _ = writer().post("{issue}/send", "")
    expect anonymous().get(link).header("content-disposition").contains("handout.png")
    wait(day * 365)
    power_loss()
    start([])
    expect anonymous().get(link).body == "the handout ".repeat(500)
  })
}

test "readers can't fetch a version that isn't linked" {
  with_server(() => {
    Sample { issue, small_photo, large_photo, .. } = sample_issue()
    _ = writer().post("{issue}/approval", "")
    folder = link_path(writer().post("{issue}/send", "")).cut_last('/').0
    for version in [small_photo, large_photo] {
      expect anonymous().get("{folder}/{version.last_bytes(32)}").status() == 404
      expect anonymous().get(version).status() == 401
    }
  })
}
