import server/attachments

fn entry(is_link: Bool, score: Score, text_bytes: Int, file_bytes: Int) -> Entry {
  file = attachments.fake_file("x".repeat(file_bytes))
  Entry {
    asset: "map",
    version: Version { id: "1", file_name: "a", media_type: "a/b", file, uploader_id: "" },
    delivery: if is_link { :link("url") } else { :attachment },
    score,
    text: "t".repeat(text_bytes),
  }
}

fn frame_with_head(bytes: Int, opening: Str = "") -> Frame {
  Frame { reserved_bytes: 7, opening, links_head: "h".repeat(bytes), closing: "end" }
}

test "a message without links doesn't pay for their head" {
  (attached, linked) = (entry(false, 5, 10, 57), entry(true, 0, 20, 57))
  expect choose([[linked, attached]], frame_with_head(100), 7 + 10 + 78 + 3) == [attached]
  expect choose([[linked, attached]], frame_with_head(100), 7 + 10 + 78 + 2) is none
  expect choose([[linked, attached]], frame_with_head(60), 7 + 10 + 78 + 2) == [linked]
}

data Drawn { is_link: Bool, score: Score, text_bytes: u8, file_bytes: u8 }
type DrawnOptions = List<Drawn> where 1 <= it.size <= 3
type DrawnAssets = List<DrawnOptions> where it.size <= 4

// Returns the score and the message's size for every selection, by really encoding each file.
fn all_messages(assets: DrawnAssets, head_bytes: Int, opening_bytes: Int) -> List<(Int, Int)> {
  var totals: List<(Int, Int, Bool)> = [(0, 7 + opening_bytes + 3, false)]
  for options in assets {
    totals = totals.flat_map(((score, bytes, has_link)) => options.map(it => {
      encoded = if it.is_link { "" } else { mail.base64_lines("x".repeat(it.file_bytes)) }
      (score + it.score, bytes + it.text_bytes + encoded.size, has_link or it.is_link)
    }))
  }

  totals.map(
    ((score, bytes, has_link)) => (score, if has_link { bytes + head_bytes } else { bytes })
  )
}

test "it agrees with trying every message, at one's exact size and a byte below" (
  assets: DrawnAssets,
  head_bytes: u8,
  opening_bytes: u8,
  pick: u8,
) {
  options =
    assets.map(drawn => drawn.map(it => entry(it.is_link, it.score, it.text_bytes, it.file_bytes)))
  frame = frame_with_head(head_bytes, "o".repeat(opening_bytes))
  messages = all_messages(assets, head_bytes, opening_bytes)
  expect smallest_message(options, frame) == messages.map(it => it.1).min()

  exact = messages[Int(pick) % messages.size].1
  for limit in [exact, exact - 1] {
    found = choose(options, frame, limit).map(it => (total_score(it), frame.message_bytes(it)))
    fitting = messages.filter(it => it.1 <= limit)
    expect found == fitting.max_by(((score, bytes)) => (score, -bytes)).map(it => it)
  }
}
