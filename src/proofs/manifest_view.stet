// Why a manifest's links and attachments add up to the size of its entries.
part of manifest_view

proof fn parts_add_up(entries: [Entry], links: [LinkView], attachments: [AttachmentView]) {
  require every entry in entries { entry.bytes() returns _ }
  require shows_links(links, entries.filter(it => it.is_link()))
  require shows_attachments(attachments, entries.filter(it => not it.is_link()))
  claim bytes_of(entries)
    == links.sum(it => it.line.size) + attachments.sum(it => it.size_when_built())

  linked = entries.filter(it => it.is_link())
  attached = entries.filter(it => not it.is_link())
  filter_sum(entries, it => it.is_link(), it => it.bytes())
  prove bytes_of(entries) == bytes_of(linked) + bytes_of(attached)
  prove links.map(it => it.line.size) == linked.map(it => it.bytes())
  prove links.sum(it => it.line.size) == bytes_of(linked)
  prove every entry in attached { entry.delivery is :attachment and entries.has(entry) }
  prove every entry in attached {
    entry.bytes() == entry.text.size + mail.size_line_by_line(entry.version.file.blob.size)
  }

  prove every i, entry in attached { attachments[i].size_when_built() == entry.bytes() }
  prove attachments.map(it => it.size_when_built()) == attached.map(it => it.bytes())
  prove attachments.sum(it => it.size_when_built()) == bytes_of(attached)
}
