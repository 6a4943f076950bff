// Turns an issue's assets into a manifest.
import ./knapsack { is_selection, score_of }
import ./mail
import ./selection { Entry, Frame, size_of }
import ./state { Asset, Issue, Score, Version }

// How an issue's mail is put together. It has one entry for each asset.
pub data Manifest { boundary: Text, frame: Frame, entries: List<Entry> }

pub fn Manifest.entry_for(self, version_id: Str) -> Entry? {
  @entries.first_where(entry => entry.version.id == version_id)
}

pub type Refusal = unscored(asset: Text) | too_large(smallest_bytes: Int)

// A link's address is `links_url` and then the version's id.
pub data Context { boundary: Text, links_url: Text }

pub fn plan(issue: Issue, assets: [(Text, Asset)], context: Context) -> Manifest {
  claim if succeeds {
    result.frame == frame_for(issue, context)
      and size_of(result.frame, result.entries) <= issue.limit_bytes
  }

  claim if succeeds {
    result.entries.size == assets.size
      and every i in 0..assets.size { is_allowed(assets[i].0, assets[i].1, result.entries[i]) }
  }

  claim every other: List<Entry> {
    if is_selection(all_options(assets, context), other)
        and size_of(frame_for(issue, context), other) <= issue.limit_bytes {
      succeeds and score_of(other) <= score_of(result.entries)
    }
  }

  options = all_options(assets, context)
  if options.find_where(it => it.is_empty()) is some(at) { fail Refusal.unscored(assets[at].0) }

  frame = frame_for(issue, context)
  chosen = selection.choose(options, frame, issue.limit_bytes) else {
    smallest = selection.smallest_message(options, frame) else panic("each asset has an option")
    fail Refusal.too_large(smallest)
  }

  Manifest { boundary: context.boundary, frame, entries: chosen }
}

fn frame_for(issue: Issue, context: Context) -> Frame {
  claim result.reserved_bytes == issue.reserved_bytes

  Frame {
    reserved_bytes: issue.reserved_bytes,
    links_head: mail.links_head(context.boundary),
    closing: mail.closing(context.boundary),
  }
}

fn all_options(assets: [(Text, Asset)], context: Context) -> List<List<Entry>> {
  assets.map(((name, asset)) => options_for(name, asset, context))
}

// The entry is for a scored version of this asset, and is only a link if the writer allows that.
spec fn is_allowed(name: Str, asset: Asset, entry: Entry) -> Bool {
  entry.asset == name
    and asset.versions.has(entry.version)
    and entry.version.score is some(score)
    and if entry.is_link() {
      not asset.must_attach and entry.score == 0
    } else {
      entry.score == score
    }
}

// Lists every way that the asset may go out. Its links would all be the same length, so only the
// one to its best version is listed.
fn options_for(name: Str, asset: Asset, context: Context) -> List<Entry> {
  claim every entry in result { is_allowed(name, asset, entry) }
  claim every version in asset.versions {
    if version.score is not none {
      (any entry in result { entry.version == version and not entry.is_link() })
        and (asset.must_attach or any entry in result { entry.is_link() })
    }
  }

  scored = asset.versions.filter(version => version.score is not none)
  var entries = scored.map(version => as_attachment(name, version, context))
  if not asset.must_attach
      and scored.max_by(it => (given_score(it), it.file.blob.size)) is some(best) {
    entries.push(as_link(name, best, context))
  }

  entries
}

fn given_score(version: Version) -> Score { version.score else panic("the version is scored") }

fn as_attachment(name: Str, version: Version, context: Context) -> Entry {
  text = mail.attachment_head(context.boundary, version.media_type, version.file_name)
  Entry { asset: name, version, delivery: :attachment, score: given_score(version), text }
}

fn as_link(name: Str, version: Version, context: Context) -> Entry {
  url = "{context.links_url}{version.id}"
  Entry { asset: name, version, delivery: :link(url), score: 0, text: mail.link_line(name, url) }
}
