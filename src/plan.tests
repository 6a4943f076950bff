import server/attachments

fn sized(id: Str, bytes: Int, score: Score?) -> Version {
  file = attachments.fake_file("x".repeat(bytes))
  Version { id, file_name: "a.png", media_type: "image/png", file, uploader_id: "carl", score }
}

fn plan_within(limit_bytes: Int, assets: [(Text, Asset)]) -> Manifest {
  issue = Issue { title: "Week 1", limit_bytes, reserved_bytes: 100 }
  plan(issue, assets, Context { boundary: "B", links_url: "/", opening: "" })
}

// Each entry as its version's id, or a link's address.
fn summary(limit_bytes: Int, assets: [(Text, Asset)]) -> Text {
  entries = plan_within(limit_bytes, assets).entries
  entries.map(it => if it.delivery is :link(url) { url } else { it.version.id }).join(" ")
}

fn photo_and_form() -> List<(Text, Asset)> {
  [
    ("photo", Asset { versions: [sized("small", 570, 4), sized("large", 5700, 9)] }),
    (
      "form",
      Asset { versions: [sized("fax", 570, 1), sized("color", 2850, 7)], must_attach: true },
    ),
  ]
}

test "as the limit shrinks, versions get smaller, and only an unmarked asset becomes a link" {
  // The reserve and the closing are 107 bytes, each head is 118, and 570 bytes encode to 780.
  assets = photo_and_form()
  expect summary(107 + 236 + 7800 + 3900, assets) == "large color"
  expect summary(107 + 236 + 7800 + 3900 - 1, assets) == "small color"
  expect summary(107 + 236 + 780 + 3900 - 1, assets) == "/large color"
  expect summary(107 + 236 + 780 + 780, assets) == "small fax"
  expect summary(107 + 236 + 780 + 780 - 1, assets) == "/large fax"

  // The links' head is 113 bytes, and this link's line is 15.
  expect summary(1133, assets) == "/large fax"
  expect summary(1132, assets) fails :too_large(1133)
}

test "an unscored version is never used, and an asset with no other is refused" {
  mixed = Asset { versions: [sized("new", 1, none), sized("old", 5700, 1)] }
  expect summary(100_000, [("map", mixed)]) == "old" and summary(1000, [("map", mixed)]) == "/old"
  unscored = Asset { versions: [sized("new", 1, none)] }
  expect summary(100_000, [("map", mixed), ("menu", unscored)]) fails :unscored("menu")
  expect summary(100_000, [("menu", Asset { must_attach: true })]) fails :unscored("menu")
}

test "on a tie, the smaller version is attached and the larger is linked" {
  tied = Asset { versions: [sized("b", 2000, 5), sized("c", 3000, 5), sized("a", 1000, 5)] }
  expect summary(100_000, [("map", tied)]) == "a" and summary(1000, [("map", tied)]) == "/c"
}

test "a link is to the highest score whatever its size, and to the first of two that are alike" {
  versions = [
    sized("big", 5700, 4),
    sized("b", 2000, 5),
    sized("a", 2000, 5),
    sized("new", 9000, none),
  ]
  expect summary(1000, [("map", Asset { versions })]) == "/b"
}

test "an issue with no assets needs only its reserve and its closing" {
  expect summary(107, []) == ""
  expect summary(each(0, 106), []) fails :too_large(107)
}
