// Chooses how each asset goes out, so that the whole message fits.
import ./knapsack { bytes_of, is_selection, score_of }
import ./mail
import ./state { Score, Version }

pub type Delivery = attachment | link(url: Text)

// One way to send an asset. `text` is an attachment's head, or a link's line.
pub data Entry { asset: Text, version: Version, delivery: Delivery, score: Score, text: Text }

pub fn Entry.is_link(self) -> Bool { @delivery is :link(_) }

pub Entry is knapsack.Item {
  fn score(self) -> Size { @score }

  fn bytes(self) -> Size {
    if @is_link() { @text.size } else { @text.size + mail.encoded_size(@version.file.blob.size) }
  }
}

// The parts of a message that belong to no one asset.
pub data Frame { reserved_bytes: Size, links_head: Text, closing: Text }

pub fn Frame.message_bytes(self, entries: [Entry]) -> Int {
  claim result == size_of(self, entries)

  links_head_bytes = if entries.any(it => it.is_link()) { @links_head.size } else { 0 }
  @reserved_bytes + links_head_bytes + entries.sum(it => it.bytes()) + @closing.size
}

pub spec fn size_of(frame: Frame, entries: [Entry]) -> Int {
  around = frame.reserved_bytes + frame.closing.size
  if any entry in entries { entry.is_link() } {
    around + frame.links_head.size + bytes_of(entries)
  } else {
    around + bytes_of(entries)
  }
}

pub fn total_score(entries: [Entry]) -> Int {
  claim result == score_of(entries)

  entries.sum(it => it.score())
}

// Takes one entry from each asset's options, or returns none if no selection fits.
pub fn choose(options: [List<Entry>], frame: Frame, limit_bytes: Size) -> List<Entry>? {
  claim if result is some(chosen) {
    is_selection(options, chosen) and size_of(frame, chosen) <= limit_bytes
  }

  claim every other: List<Entry> {
    if is_selection(options, other) and size_of(frame, other) <= limit_bytes {
      result is some(chosen) and score_of(other) <= score_of(chosen)
    }
  }

  // The links' head is paid for once, and only if there's a link. So a message without links has
  // more room, and is solved for separately.
  room = limit_bytes - frame.reserved_bytes - frame.closing.size
  with_links = knapsack.best(options, room - frame.links_head.size)
  without_links = knapsack.best(attachments_only(options), room)
  match (with_links, without_links) {
    (some(a), some(b)) => if is_better(frame, a, b) { a } else { b }
    else => with_links else without_links
  }
}

fn attachments_only(options: [List<Entry>]) -> List<List<Entry>> {
  options.map(entries => entries.filter(it => not it.is_link()))
}

fn is_better(frame: Frame, a: [Entry], b: [Entry]) -> Bool {
  if total_score(a) != total_score(b) { return total_score(a) > total_score(b) }
  frame.message_bytes(a) < frame.message_bytes(b)
}

// The lowest limit that some selection would fit, if each asset has an option.
pub fn smallest_message(options: [List<Entry>], frame: Frame) -> Int? {
  [lightest_message(options, frame), lightest_message(attachments_only(options), frame)]
    .filter_map(it => it)
    .min()
}

fn lightest_message(options: [List<Entry>], frame: Frame) -> Int? {
  var entries = List<Entry>()
  for choices in options { entries.push(try choices.min_by(it => it.bytes())) }
  frame.message_bytes(entries)
}
