// Chooses how each asset goes out, so that the whole message fits.
import ./knapsack { bytes_of, is_selection, score_of }
import ./mail
import ./state { Score, Version }

pub type Delivery = attachment | link(url: Text)

// One way to send an asset. `text` is an attachment's head, or a link's line.
pub data Entry { asset: Text, version: Version, delivery: Delivery, score: Score, text: Text }

pub fn Entry.is_link(self) -> Bool {
  claim result == (@delivery is not :attachment)

  @delivery is :link(_)
}

pub Entry is knapsack.Item {
  fn score(self) -> Size {
    claim result == @score

    @score
  }

  fn bytes(self) -> Int {
    claim result == match @delivery {
      :link(_) => @text.size
      :attachment => @text.size + mail.size_line_by_line(@version.file.blob.size)
    }

    if @is_link() { @text.size } else { @text.size + mail.encoded_size(@version.file.blob.size) }
  }
}

// The parts of a message that belong to no one asset. `opening` is empty if the issue has no text.
pub data Frame { reserved_bytes: Size, links_head: Text, closing: Text, opening: Text = "" }

pub fn Frame.message_bytes(self, entries: [Entry]) -> Int {
  claim result == size_of(self, entries)

  links_head_bytes = if entries.any(it => it.is_link()) { @links_head.size } else { 0 }
  @reserved_bytes + @opening.size + links_head_bytes + entries.sum(it => it.bytes()) + @closing.size
}

pub spec fn size_of(frame: Frame, entries: [Entry]) -> Int {
  around = frame.reserved_bytes + frame.opening.size + frame.closing.size
  if any entry in entries { entry.is_link() } {
    around + frame.links_head.size + bytes_of(entries)
  } else {
    around + bytes_of(entries)
  }
}

pub fn total_score(entries: [Entry]) -> Int {
  claim result == score_of(entries)

  entries.sum(it => it.score())
}

// The chosen entries score more than the others, or score the same in a message that's no larger.
pub spec fn is_as_good(frame: Frame, chosen: [Entry], other: [Entry]) -> Bool {
  score_of(chosen) > score_of(other)
    or (score_of(chosen) == score_of(other) and size_of(frame, chosen) <= size_of(frame, other))
}

// Takes one entry from each asset's options, or returns none if no selection fits.
pub fn choose(options: [List<Entry>], frame: Frame, limit_bytes: Size) -> List<Entry>? {
  claim if result is some(chosen) {
    is_selection(options, chosen) and size_of(frame, chosen) <= limit_bytes
  }

  claim every other: List<Entry> {
    if is_selection(options, other) and size_of(frame, other) <= limit_bytes {
      result is some(chosen) and is_as_good(frame, chosen, other)
    }
  }

  // The links' head is paid for once, and only if there's a link. So a message without links has
  // more room, and is solved for separately.
  room = limit_bytes - frame.reserved_bytes - frame.opening.size - frame.closing.size
  with_links = knapsack.best(options, room - frame.links_head.size)
  without_links = knapsack.best(attachments_only(options), room)
  match (with_links, without_links) {
    (some(a), some(b)) => if is_better(frame, a, b) { a } else { b }
    else => with_links else without_links
  }
}

fn attachments_only(options: [List<Entry>]) -> List<List<Entry>> {
  options.map(entries => entries.filter(it => not it.is_link()))
}

fn is_better(frame: Frame, a: [Entry], b: [Entry]) -> Bool {
  if total_score(a) != total_score(b) { return total_score(a) > total_score(b) }
  frame.message_bytes(a) < frame.message_bytes(b)
}

// The lowest limit that some selection would fit, if each asset has an option.
pub fn smallest_message(options: [List<Entry>], frame: Frame) -> Int? {
  claim if result is some(bytes) {
    any entries: List<Entry> {
      is_selection(options, entries) and size_of(frame, entries) == bytes
    }
  }

  claim every other: List<Entry> {
    if is_selection(options, other) { result is some(bytes) and bytes <= size_of(frame, other) }
  }

  with_links = try lightest(options)
  without_links = lightest(attachments_only(options)) else return frame.message_bytes(with_links)
  min(frame.message_bytes(with_links), frame.message_bytes(without_links))
}

fn lightest(options: [List<Entry>]) -> List<Entry>? {
  claim if result is some(entries) { is_selection(options, entries) }
  claim every other: List<Entry> {
    if is_selection(options, other) {
      result is some(entries) and bytes_of(entries) <= bytes_of(other)
    }
  }

  var entries = List<Entry>()
  for n, choices in options {
    invariant every other: List<Entry> {
      if is_selection(options, other) { bytes_of(entries) <= bytes_of(other[..n]) }
    }

    entries.push(try choices.min_by(it => it.bytes()))
  }

  entries
}
