# Notes

## Open questions
None.

## Rules that must always hold
1. An issue is only sent if the sender's stated part and the rest of the mail together fit its limit,
   counting every encoded byte and line break. It's never refused for size if they do.
2. A plan fits the limit, along with the reserve and any text. No other selection that fits has a
   higher total score, and a plan is refused as too large only if none fits.
3. Each asset appears exactly once, as an attachment or a link, and one that the writer marked is
   always attached.
4. A sent issue's manifest, mail and links never change, confirmed or not. A link gives the same file
   forever. No cleanup or removal takes a file that a sent issue links or attaches.
5. Only what the writer scored and approved goes out, and readers can't fetch anything else.
6. A sent issue stays listed as unconfirmed until it's confirmed, through any restart, and is never
   offered for sending again.
7. The mail that's served has exactly `message_bytes` less `reserved_bytes` bytes.
8. Readers get the subject and text that the writer approved, and nothing in those can add a header
   or a part.
9. Removing a key's uploads removes nobody else's version, and changes no remaining score, mark or
   text. It happens whole or not at all, even through a crash.
10. An issue is never sent with a version that was removed.
11. The second, private server, and the access that package.stet gives for it, are only for reading
    stored files.
12. An issue is never sent with a file that was lost or damaged before `send` was called, or with a
    `has_text` other than its sender stated.
13. A removal counts each of the key's versions exactly once, as removed or as kept.
14. No upload takes a key past 5,000 versions in unsent issues.

## Other rules
- A link scores 0. Only attached versions count toward the total.
- The limit is on the whole message, so the writer reserves a number of bytes, which may be 0, for
  what the sending program writes. With a text, that's only its other headers, such as From and To.
  Without one, it's all the headers and the first part.
- A text's subject has 1 to 200 characters, with none below U+0020, nor U+007F. `plain` and `html`
  each have 1 to 200,000 bytes of UTF-8. An `html` of null is the same as none.
- A text's request may have 4 MiB, which holds any valid text with every character escaped. A larger
  one gets 413.
- Deleting the text of an issue that isn't a draft gives 409 `not_draft`, even if it has no text.
- The mail is refused for its caller first (403, or a sender's `not_sent`), then with `no_text`, and
  only then as the plan would be.
- If a version is deleted while a writer is fetching an unsent issue's mail that attaches it, the
  fetch may get 503, or be cut off short of its Content-Length. It never mixes two plans.
- An unscored version never goes out. An asset with no scored version holds up its issue, since it
  can't be left out.
- Of the selections with the highest score, the smallest message is chosen.
- A link is to the asset's highest-scored version, and on a tie, to the largest of those. If that's
  a tie too, it's to the first that was uploaded.
- A version's file is never replaced. A new upload is a new version, with no score.
- An asset is made by its first upload, and goes when its last version does, unless it's marked
  `must_attach`. Then it's held: it stays until a writer deletes it, even if it's unmarked or
  emptied again, and holds up its issue while it has no scored version.
- Links and attachments are each in the order of their assets' names, byte by byte, so capitals
  come first and a10 comes before a9.
- Assets' and files' names go into mail as they are. So they're 1 to 127 ASCII letters, digits, dots,
  hyphens and underscores, and begin with a letter or a digit.
- Two attachments may have the same file name.
- An empty file is refused. So is a form, multipart or message content type, with 415.
- A version keeps its content type and charset, and no other parameter, such as a calendar's `method`.
  With no content type, it's application/octet-stream.
- An issue may have 100 assets of 16 versions each, and 8 GiB of files. A file may have 256 MiB. The
  first two limits and the range of scores are what keep the exact solver quick.
- Contributors have no separate shares of an issue's assets, bytes or unfinished uploads, so one can
  block the others until their key is revoked.
- Contributors can see every issue's assets and scores.
- A key lasts until it's revoked, even if the writer who made it has left.
- Removing a key's uploads doesn't stop one that's still arriving. Revoking the key does.
- A removal of a key's uploads has to fit in memory, as README.md says. It has no time limit, and other
  writes wait while it runs.
- A revoked key isn't kept, so any id of 32 hex digits counts as a key's when uploads are removed,
  unless it's the name of a present writer. No other id removes anything, so neither does the name of
  a writer who has left, unless it has that form.
- A link gives 404 until its issue is sent, and nobody can withdraw it afterward.
- A download of HTML or a script is labeled as plain text, so that it can't run as part of this site.
- An approved manifest keeps its links' addresses, even if `PUBLIC_URL` changes.
- An approval gets 409 `changed` if the issue is edited while it's being planned.
- `own_bytes` has the same range as `reserved_bytes`, and may be above the reserve. `send` refuses
  with 400 first, then `not_approved` or `already_sent`, `changed`, `too_large`, and last `unreadable`.
- A `send` also gets `changed` if the issue is given another manifest while its files are being read.
- If the service is too busy to read the files, or stops first, `send` gives 503 and not `unreadable`.
- A `send` has no time limit, and goes on if its caller hangs up.
- A `send` that's repeated with its `Idempotency-Key` gets the first reply, even once the issue is
  confirmed. So that reply doesn't show that the issue still has to be mailed.
- Confirming an issue that hasn't been sent gives 409 `not_sent`.
- Nothing is cleaned away until a writer asks. A sent issue's attachments are kept forever too.
