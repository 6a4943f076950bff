// Turns an issue's assets into a manifest.
import ./knapsack { is_selection }
import ./mail
import ./selection { Entry, Frame, is_as_good, size_of }
import ./state { Asset, Issue, Score, Version }

// How an issue's mail is put together. It has one entry for each asset.
pub data Manifest { boundary: Text, frame: Frame, entries: List<Entry> }

pub fn Manifest.entry_for(self, version_id: Str) -> Entry? {
  @entries.first_where(entry => entry.version.id == version_id)
}

// The size of all that follows the sending program's own part.
pub fn Manifest.added_bytes(self) -> Int { @frame.message_bytes(@entries) - @frame.reserved_bytes }

pub type Refusal = unscored(asset: Text) | too_large(smallest_bytes: Int)

// A link's address is `links_url` and then the version's id.
pub data Context { boundary: Text, links_url: Text, opening: Text }

pub fn plan(issue: Issue, assets: [(Text, Asset)], context: Context) -> Manifest {
  claim if succeeds {
    result.boundary == context.boundary
      and result.frame == frame_for(issue, context)
      and covers(assets, result.entries, context)
      and size_of(result.frame, result.entries) <= issue.limit_bytes
  }

  claim every other: List<Entry> {
    if covers(assets, other, context)
        and size_of(frame_for(issue, context), other) <= issue.limit_bytes {
      succeeds and is_as_good(result.frame, result.entries, other)
    }
  }

  claim if fails Refusal.unscored(name) {
    any (asset_name, asset) in assets { asset_name == name and not is_scored(asset) }
  }

  claim if fails Refusal.too_large(bytes) {
    (any entries: List<Entry> {
      covers(assets, entries, context) and size_of(frame_for(issue, context), entries) == bytes
    })
      and every other: List<Entry> {
        if covers(assets, other, context) { bytes <= size_of(frame_for(issue, context), other) }
      }
  }

  options = all_options(assets, context)
  if options.find_where(it => it.is_empty()) is some(at) { fail Refusal.unscored(assets[at].0) }

  frame = frame_for(issue, context)
  chosen = selection.choose(options, frame, issue.limit_bytes) else {
    smallest = selection.smallest_message(options, frame) else panic("each asset has an option")
    fail Refusal.too_large(smallest)
  }

  Manifest { boundary: context.boundary, frame, entries: chosen }
}

fn frame_for(issue: Issue, context: Context) -> Frame {
  claim result.reserved_bytes == issue.reserved_bytes and result.opening == context.opening

  Frame {
    reserved_bytes: issue.reserved_bytes,
    opening: context.opening,
    links_head: mail.links_head(context.boundary),
    closing: mail.closing(context.boundary),
  }
}

fn all_options(assets: [(Text, Asset)], context: Context) -> List<List<Entry>> {
  claim result.size == assets.size
  claim every i, options in result { options.is_empty() == not is_scored(assets[i].1) }
  claim every entries: List<Entry> {
    is_selection(result, entries) == covers(assets, entries, context)
  }

  assets.map(((name, asset)) => options_for(name, asset, context))
}

// There's one entry for each asset, in the same order.
pub spec fn covers(assets: [(Text, Asset)], entries: [Entry], context: Context) -> Bool {
  entries.size == assets.size
    and every i in 0..assets.size { is_allowed(assets[i].0, assets[i].1, entries[i], context) }
}

// The entry is for a scored version of this asset, and is only a link if the writer allows that.
// Its text and its address are that version's.
spec fn is_allowed(name: Str, asset: Asset, entry: Entry, context: Context) -> Bool {
  version = entry.version
  entry.asset == name
    and asset.versions.has(version)
    and version.score is some(score)
    and match entry.delivery {
      :attachment => entry.score == score
        and mail.is_attachment_head(
          entry.text, context.boundary, version.media_type, version.file_name,
        )
      :link(url) => not asset.must_attach
        and entry.score == 0
        and is_the_one_to_link(asset.versions, version)
        and url.bytes == context.links_url.bytes + version.id.bytes
        and mail.is_link_line(entry.text, name, url)
    }
}

// It has the highest score. On a tie it's the largest of those, and then the first to be uploaded.
spec fn is_the_one_to_link(versions: [Version], version: Version) -> Bool {
  any at in 0..versions.size {
    versions[at] == version
      and (every earlier in 0..at { outranks(version, versions[earlier]) })
      and every other in versions { not outranks(other, version) }
  }
}

spec fn outranks(a: Version, b: Version) -> Bool {
  score = a.score else return false
  other_score = b.score else return true
  score > other_score or (score == other_score and a.file.blob.size > b.file.blob.size)
}

// Lists every way that the asset may go out.
fn options_for(name: Str, asset: Asset, context: Context) -> List<Entry> {
  claim every entry in result { is_allowed(name, asset, entry, context) }
  claim every entry: Entry {
    if is_allowed(name, asset, entry, context) { result.has(entry) }
  }

  claim result.is_empty() == not is_scored(asset)

  scored = asset.versions.filter(version => version.score is not none)
  var entries = scored.map(version => as_attachment(name, version, context))
  if not asset.must_attach
      and scored.max_by(it => (given_score(it), it.file.blob.size)) is some(best) {
    entries.push(as_link(name, best, context))
  }

  entries
}

spec fn is_scored(asset: Asset) -> Bool {
  any version in asset.versions { version.score is not none }
}

fn given_score(version: Version) -> Score { version.score else panic("the version is scored") }

fn as_attachment(name: Str, version: Version, context: Context) -> Entry {
  text = mail.attachment_head(context.boundary, version.media_type, version.file_name)
  Entry { asset: name, version, delivery: :attachment, score: given_score(version), text }
}

fn as_link(name: Str, version: Version, context: Context) -> Entry {
  url = "{context.links_url}{version.id}"
  Entry { asset: name, version, delivery: :link(url), score: 0, text: mail.link_line(name, url) }
}
