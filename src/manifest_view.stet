// A manifest as the writer previews it, and as the sending program gets it.
import json { Json }
import ./knapsack { bytes_of, score_of }
import ./mail
import ./plan { Manifest }
import ./selection { Entry, size_of }
import ./state { Issue }

part proofs/manifest_view

pub data ManifestView is Json {
  id: Text,
  title: Text,
  limit_bytes: Int,
  reserved_bytes: Int,
  message_bytes: Int,
  total_score: Int,
  boundary: Text,
  opening: Text?,    // It's left out if the issue has no text.
  links_head: Text,  // It's empty if there are no links.
  links: List<LinkView>,
  attachments: List<AttachmentView>,
  closing: Text,
}

pub data LinkView { asset: Text, version_id: Text, sha256: Text, url: Text, line: Text }

pub data AttachmentView {
  asset: Text,
  version_id: Text,
  sha256: Text,
  score: Int,
  bytes: Int,
  encoded_bytes: Int,
  head: Text,
}

pub fn view(id: Str, issue: Issue, manifest: Manifest) -> ManifestView {
  claim result.id == id and result.title == issue.title and result.limit_bytes == issue.limit_bytes
  claim result.boundary == manifest.boundary and result.closing == manifest.frame.closing
  claim (result.opening else "") == manifest.frame.opening and result.opening != ""
  claim result.links.is_empty() or result.links_head == manifest.frame.links_head
  claim result.message_bytes == size_of(manifest.frame, manifest.entries)
  claim result.message_bytes == result.size_when_built()
  claim result.total_score == score_of(manifest.entries)
  claim shows_links(result.links, manifest.entries.filter(it => it.is_link()))
  claim shows_attachments(result.attachments, manifest.entries.filter(it => not it.is_link()))

  Manifest { boundary, frame, entries } = manifest
  links = entries.filter_map(view_link)
  attachments = entries.filter_map(view_attachment)
  prove shows_links(links, entries.filter(it => it.is_link()))
  message_bytes = frame.message_bytes(entries)
  proof parts_add_up(entries, links, attachments)
  ManifestView {
    id,
    title: issue.title,
    limit_bytes: issue.limit_bytes,
    reserved_bytes: frame.reserved_bytes,
    message_bytes,
    total_score: selection.total_score(entries),
    boundary,
    opening: if frame.opening.is_empty() { none } else { frame.opening },
    links_head: if links.is_empty() { "" } else { frame.links_head },
    links,
    attachments,
    closing: frame.closing,
  }
}

// The reserve, and all that README.md has the sending program put after its own part.
spec fn ManifestView.size_when_built(self) -> Int {
  @reserved_bytes
    + (@opening?.size else 0)
    + @links_head.size
    + @links.sum(it => it.line.size)
    + @attachments.sum(it => it.size_when_built())
    + @closing.size
}

spec fn AttachmentView.size_when_built(self) -> Int { @head.size + mail.size_line_by_line(@bytes) }

spec fn shows_links(links: [LinkView], entries: [Entry]) -> Bool {
  links.size == entries.size and every i, link in links {
    entry = entries[i]
    link.asset == entry.asset
      and link.version_id == entry.version.id
      and link.sha256 == entry.version.file.sha256
      and link.line == entry.text
      and entry.delivery is :link(url)
      and link.url == url
  }
}

spec fn shows_attachments(attachments: [AttachmentView], entries: [Entry]) -> Bool {
  attachments.size == entries.size and every i, attachment in attachments {
    entry = entries[i]
    attachment.asset == entry.asset
      and attachment.version_id == entry.version.id
      and attachment.sha256 == entry.version.file.sha256
      and attachment.score == entry.score
      and attachment.head == entry.text
      and attachment.bytes == entry.version.file.blob.size
      and attachment.encoded_bytes == mail.size_line_by_line(attachment.bytes)
  }
}

fn view_link(entry: Entry) -> LinkView? {
  :link(url) = entry.delivery else return none
  LinkView {
    asset: entry.asset,
    version_id: entry.version.id,
    sha256: entry.version.file.sha256,
    url,
    line: entry.text,
  }
}

fn view_attachment(entry: Entry) -> AttachmentView? {
  if entry.is_link() { return none }
  file = entry.version.file
  AttachmentView {
    asset: entry.asset,
    version_id: entry.version.id,
    sha256: file.sha256,
    score: entry.score,
    bytes: file.blob.size,
    encoded_bytes: mail.encoded_size(file.blob.size),
    head: entry.text,
  }
}
