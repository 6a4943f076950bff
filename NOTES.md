# Notes

## Open questions
None.

## Rules that must always hold
1. A plan fits the limit, along with the reserve and any text. No other selection that fits has a
   higher total score, and a plan is refused as too large only if none fits.
2. Each asset appears exactly once, as an attachment or a link, and one that the writer marked is
   always attached.
3. Only what the writer approved goes out: the subject, the text, and scored versions that haven't
   been removed. Nothing in a subject or a text can add a header or a part, and readers can't fetch
   anything else.
4. An issue is only sent if its sender's stated part and the rest of the mail together fit its limit,
   any stated `has_text` is so, and none of its files was lost or damaged before `send` was called.
   Every encoded byte and line break counts, and a mail that fits is never refused for its size.
5. The mail that's served has exactly `message_bytes` less `reserved_bytes` bytes.
6. A sent issue's manifest, mail and links never change. A link gives the same file forever, and no
   cleanup or removal takes a file that a sent issue links or attaches.
7. A sent issue stays listed as unconfirmed until it's confirmed, through any restart, and is never
   offered for sending again.
8. Removing a key's uploads happens whole or not at all, even through a crash. It counts each of the
   key's versions exactly once, as removed or as kept. It removes nobody else's version, and changes
   no remaining score, mark or text.
9. No upload takes a key past 5,000 versions in unsent issues.
10. The second, private server, and the access that package.stet gives for it, are only for reading
    stored files.

## Other rules
### Texts
- A subject has at least one character, and none below U+0020, nor U+007F. `plain` and `html` can't
  be empty, and an `html` of null is the same as none.
- A text's request may have 4 MiB, which holds any valid text with every character escaped. A larger
  one gets 413.
- Deleting the text of an issue that isn't a draft gives 409 `not_draft`, even if it has no text.

### Assets and their files
- An asset is made by its first upload, and goes when its last version does, unless it's marked
  `must_attach`. Then it's held: it stays until a writer deletes it, even if it's unmarked or
  emptied again, and holds up its issue while it has no scored version.
- Assets' and files' names go into mail as they are. So they're 1 to 127 ASCII letters, digits, dots,
  hyphens and underscores, and begin with a letter or a digit. Two attachments may share a file name.
- An empty file is refused. So is a form, multipart or message content type, with 415.
- A version keeps its content type and charset, and no other parameter, such as a calendar's `method`.
  With no content type, it's application/octet-stream.
- An issue may have 100 assets of 16 versions each, and 8 GiB of files. A file may have 256 MiB. The
  first two limits and the range of scores are what keep the exact solver quick.
- Contributors can see every issue's assets and scores. They share an issue's limits, which count
  unfinished uploads too, so one can block the others until their key is revoked.
- Nothing is cleaned away until a writer asks.

### Plans and approvals
- A link is to the asset's highest-scored version, and on a tie, to the largest of those. If that's
  a tie too, it's to the first that was uploaded.
- Names are ordered byte by byte, so capitals come first and a10 comes before a9.
- An approval plans the issue as it is then, which may not be as the writer previewed it. It gets 409
  `changed` if the issue is edited while it's being planned.
- An approved manifest keeps its links' addresses, even if `PUBLIC_URL` changes.

### Sending
- `own_bytes` has the same range as `reserved_bytes`. `send` refuses with 400 first, then
  `already_sent` or `not_approved`, `changed`, `too_large`, and last `unreadable`. In place of that
  last one, it gives `changed` if the issue is given another manifest while its files are being read,
  and 503 if the service is too busy to read them, or stops first.
- A `send` has no time limit, and goes on if its caller hangs up.
- Confirming an issue that hasn't been sent gives 409 `not_sent`.

### Downloads
- The mail is refused for its caller first (403, or a sender's `not_sent`), then with `no_text`, and
  only then as the plan would be.
- If a version is deleted while a writer is fetching an unsent issue's mail that attaches it, the
  fetch may get 503, or be cut off short of its Content-Length. It never mixes two plans.
- A link gives 404 until its issue is sent, and nobody can withdraw it afterward. It only serves a
  `Range` that comes with its `ETag` as `If-Range`, and otherwise gives the whole file.
- A download of HTML or a script is labeled as plain text, so that it can't run as part of this site.

### Keys and removals
- A key lasts until it's revoked, even if the writer who made it has left.
- A removal has no time limit, and other writes wait while it runs. It doesn't stop an upload that's
  still arriving, though revoking the key does.
- A removal takes any id of 32 hex digits for a key's, unless it's the name of a present writer. No
  other id removes anything, so neither does the name of a writer who has left, unless it has that
  form.
