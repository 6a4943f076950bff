// Why a manifest's links and attachments add up to the size of its entries.
part of manifest_view

proof fn parts_add_up(entries: [Entry], links: [LinkView], attachments: [AttachmentView]) {
  require shows_links(links, entries.filter(it => it.is_link()))
  require shows_attachments(attachments, entries.filter(it => not it.is_link()))
  claim bytes_of(entries)
    == links.sum(it => it.line.size) + attachments.sum(it => it.size_when_built())

  attached = entries.filter(it => not it.is_link())
  filter_sum(entries, it => it.is_link(), it => it.bytes())
  prove every i, entry in attached { attachments[i].size_when_built() == entry.bytes() }
}
