// A manifest as the writer previews it, and as the sending program gets it.
import json { Json }
import ./mail
import ./plan { Manifest }
import ./selection { Entry }
import ./state { Issue }

pub data ManifestView is Json {
  id: Text,
  title: Text,
  limit_bytes: Int,
  reserved_bytes: Int,
  message_bytes: Int,
  total_score: Int,
  boundary: Text,
  links_head: Text,  // It's empty if there are no links.
  links: List<LinkView>,
  attachments: List<AttachmentView>,
  closing: Text,
}

pub data LinkView { asset: Text, version_id: Text, sha256: Text, url: Text, line: Text }

pub data AttachmentView {
  asset: Text,
  version_id: Text,
  sha256: Text,
  score: Int,
  bytes: Int,
  encoded_bytes: Int,
  head: Text,
}

pub fn view(id: Str, issue: Issue, manifest: Manifest) -> ManifestView {
  Manifest { boundary, frame, entries } = manifest
  links = entries.filter_map(view_link)
  ManifestView {
    id,
    title: issue.title,
    limit_bytes: issue.limit_bytes,
    reserved_bytes: frame.reserved_bytes,
    message_bytes: frame.message_bytes(entries),
    total_score: selection.total_score(entries),
    boundary,
    links_head: if links.is_empty() { "" } else { frame.links_head },
    links,
    attachments: entries.filter_map(view_attachment),
    closing: frame.closing,
  }
}

fn view_link(entry: Entry) -> LinkView? {
  :link(url) = entry.delivery else return none
  LinkView {
    asset: entry.asset,
    version_id: entry.version.id,
    sha256: entry.version.file.sha256,
    url,
    line: entry.text,
  }
}

fn view_attachment(entry: Entry) -> AttachmentView? {
  if entry.is_link() { return none }
  file = entry.version.file
  AttachmentView {
    asset: entry.asset,
    version_id: entry.version.id,
    sha256: file.sha256,
    score: entry.score,
    bytes: file.blob.size,
    encoded_bytes: mail.encoded_size(file.blob.size),
    head: entry.text,
  }
}
