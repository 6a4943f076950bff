# Newsletter attachment budget

An HTTP service that stores several sizes of each newsletter asset, and chooses which to attach or
link so that an issue fits its size limit. Contributors upload, a writer adds the text, scores and
approves, and a separate program fetches the finished mail and sends it. One server is for one
newsletter.

## Running it
Build it with `stet build`, which writes tmp/main. Then:

    export WRITER=$(python3 -c 'import secrets; print(secrets.token_hex(24))')
    WRITER_TOKENS=wendy:$WRITER PUBLIC_URL=http://127.0.0.1:8080 tmp/main &

| Setting | |
|-|-|
| `WRITER_TOKENS` | Each writer's `name:token`, with commas between |
| `PUBLIC_URL` | Where readers reach the service. It's in every link, so it has to keep working. If it has a path, a proxy has to strip that |
| `DATA` | The folder for its data and files, which is data/ by default |
| `DATA_THERE` | Set it to 1 after the first start. Otherwise a mistyped `DATA` starts an empty service, where every link gives 404 |
| `HOST`, `PORT` | Where it listens, which is 127.0.0.1:8080 by default |
| `HOSTS` | The host names that it answers to, including the one in `PUBLIC_URL`, or else every link gives 421 |
| `STET_MEMORY` | The most memory that it may use, such as `256M`. By default that's the container's or the machine's |
| `STET_BEHIND_PROXY` | Set it to `https` behind a TLS proxy, so that a busy server can tell readers apart |

It also listens on a free port of 127.0.0.1, from which it reads stored files for a mail or a `send`.
Only the service itself can use that port, and it has to be able to connect to it.

**To make a whole backup,** stop the service, wait until it has exited, and copy all of `DATA`, along
with any subfolder that's a link to another disk. Only then start it again.

    tar -czhf backup.tar.gz -C "${DATA:-data}" .

A copy that's made while it runs can lack files, and still start with no warning. To restore a backup,
unpack it into an empty folder, and start the service with that as `DATA`.

This takes a text and a picture from a draft to a finished mail:

    api() { path=$1; shift; curl -sS -H "Authorization: Bearer $WRITER" "127.0.0.1:8080$path" "$@"; }
    id_of() { cut -d '"' -f 4; }
    head -c 90000 /dev/urandom > fete.jpg

    issue=/issues/$(api /issues --json '{"title":"Week 1","limit_bytes":100000,"reserved_bytes":500}' | id_of)
    api $issue/text -X PUT --json '{"subject":"Week 1","plain":"Dear reader,\nSee you at the fête.\n"}'
    versions=$issue/assets/fete/versions
    version=$(api "$versions?file_name=fete.jpg" -H 'Content-Type: image/jpeg' --data-binary @fete.jpg | id_of)
    api $versions/$version/score -X PUT --json '{"score":80}'
    api $issue/plan    # It's a link, since 90,000 bytes encode to 123,158.
    api $issue/mail    # A writer can read it before approving it.
    api $issue/approval -X POST
    printf 'From: news@example.com\r\nTo: reader@example.com\r\n' > week1.eml
    api $issue/send --json "{\"own_bytes\":$(wc -c < week1.eml),\"has_text\":true}"
    api $issue/mail >> week1.eml
    api $issue/mailed -X POST    # A sending program does this once the mail has gone.
    curl -sS 127.0.0.1:8080/files/${issue#/issues/}/$version | cmp - fete.jpg

## Routes
Callers send a bearer token. A writer may use every route. An issue goes from `draft` to `approved`
to `sent`, and only a draft can be edited. Below, `…` is `/issues/:id`, and `…/V` is
`…/assets/:name/versions/:version_id`.

| Route | Who | What it does |
|-|-|-|
| `POST /keys` | writer | Takes a `name` and a `role` (`contributor` or `sender`), and shows a `token` once |
| `GET /keys`, `DELETE /keys/:id` | writer | Lists or revokes keys |
| `DELETE /keys/:id/uploads` | writer | Removes the versions that a key uploaded, even once it's revoked, **except those that a sent issue links or attaches**. It gives `versions_removed`, `bytes_freed` and `reopened`, which is the ids of the approved issues that lost one and are drafts again, oldest first. It also gives `versions_kept`, the number that stay, and `kept_in`, the ids of their issues, oldest first. It doesn't revoke the key, so if a token has leaked, do that first |
| `POST /issues` | writer | Takes `title`, `limit_bytes` and `reserved_bytes` |
| `PATCH …`, `DELETE …` | writer | Changes any of those, or deletes the draft and its files |
| `GET /issues?from=&limit=`, `GET …` | contributor | Shows issues, newest first. Pass a page's `next` as `from`. A sent issue has `sent_at`, and `mailed`, which is true once it's confirmed |
| `PUT …/text`, `GET`, `DELETE` | writer | Sets, shows or deletes the text, which is a `subject` of up to 200 characters, and `plain` and an optional `html` of up to 200,000 bytes each. Without one, `GET` and `DELETE` give 404 `no_text` |
| `POST …/assets/:name/versions?file_name=` | contributor | Adds the body as a version, with its `Content-Type` |
| `GET …/assets`, `GET …/V` | contributor | Lists the assets, or downloads a version |
| `DELETE …/V` | contributor | Deletes a version. For a contributor, it has to be their own, and unscored |
| `PUT …/V/score` | writer | Takes a `score` from 0 to 1000, or null to leave the version out |
| `PATCH …/assets/:name`, `DELETE` | writer | Sets `must_attach`, or deletes the asset |
| `GET …/plan` | writer | Previews the manifest |
| `POST …/approval`, `DELETE` | writer | Saves the manifest, or makes the issue a draft again |
| `GET /outbox` | sender | Lists the approved `issues` (`id`, `title`, `boundary`, `room_bytes`, `has_text`), and the sent ones that are `unconfirmed` (`id`, `title`, `sent_at`). Each list has the oldest issue first |
| `POST …/send` | sender | Takes `own_bytes` and an optional `has_text`. If the mail fits and its files are whole, marks the issue as sent, for good, and returns its manifest. It succeeds once |
| `POST …/mailed` | sender | Confirms that a sent issue was mailed, for good. It may be repeated |
| `GET …/manifest`, `GET …/files/:version_id` | sender | Gets a sent issue's manifest or files |
| `GET …/mail` | sender | Gets the finished mail, as `message/rfc822`, or 404 `no_text`. A sender gets 409 `not_sent` until the issue is sent. A writer may fetch it at any stage, and a draft's follows its plan |
| `POST …/cleanup` | writer | Deletes the versions that a sent issue didn't use |
| `GET /files/:id/:version_id` | anyone | A reader's download link |

An error has an `error` code and a `message`. A plan is refused with 409 `too_large`, whose message
gives the limit that would be enough, or 409 `unscored`, whose `field` names the asset. To retry a
write safely, send an `Idempotency-Key` header.

A `send` that's repeated with its `Idempotency-Key` gets the first reply, even once the issue is
confirmed. So that reply doesn't show that the issue still has to be mailed.

## How much a key may upload
A key may have 5,000 versions in issues that aren't sent, and one more gives 409 `too_many`. A key
that's already over that keeps its versions. Writers have no such limit.

A removal is one change, so it has to fit in memory. Otherwise it gives 500, 503 or 507, and has to be
repeated with a higher `STET_MEMORY`. It can have over 5,000 versions if the key was already over the
limit, or has unused versions in sent issues, which a `cleanup` of each takes away in smaller steps.
These were measured with the longest names and types, and no other data:

| Versions removed | Enough, with 16 in each asset | Enough, with one in each asset |
|-|-|-|
| 5,000 | 64M | 64M |
| 25,600 | 128M | 192M |
| 67,200 | 256M | 384M |
| 150,000 | 640M | 768M |

## Sending an issue
The sending program finds an issue in the outbox's `issues`, builds and measures its own part, and
takes these steps. If the issue `has_text`, its own part is only headers such as From and To.

1. `POST …/send` with that size as `own_bytes`, and the `has_text` that the outbox showed. This gives
   the manifest, makes the links work, and moves the issue to `unconfirmed`. It's never in `issues` again.
2. `GET …/mail`, and put its own part in front. Discard a download that's short of its Content-Length,
   and fetch it again. Without a text, build the mail from the manifest instead, as below.
3. `POST …/mailed`, once the mail has gone. This takes it out of `unconfirmed`.

If the issue has gained or lost its text since the outbox was read, `send` gives 409 `changed`. The
issue stays approved, so read the outbox again. A `has_text` that's left out or null isn't checked, so
such a sending program could mail its own text in place of the approved one.

`send` first reads every file that the issue links or attaches, which took 8 seconds for 8 GiB, so allow
it time. If one isn't as it was uploaded, it gives 409 `unreadable`, whose `field` is the first such
asset by name. The issue stays approved. Put the file back from a backup, or have a writer reopen the
issue and replace that version.

**An unconfirmed issue may or may not have reached readers,** since a sender can crash before it mails
one, or just after. So check your mail server's records. If it didn't go, the mail and the manifest
can be fetched again. Issues that were sent before there were confirmations count as mailed.

## Building the mail
A mail has these parts. With a text, `GET …/mail` gives 2 to 5, joined. Without one, the sending
program joins them, as `build_mail` in test/mail_from_manifest.py does.

1. The sending program's own headers, each ending in CR LF. Without a text, those include the ones for
   a multipart/mixed message with the issue's `boundary`, and its own first part follows, ending in
   CR LF. Their size is `own_bytes`, with an allowance for any headers that relays will add.
2. `opening`, which a manifest has only if there's a text. It has the Subject, MIME-Version and
   Content-Type headers, and then the text in quoted-printable, with CR LF for each LF or CR LF. With
   `html`, that's a multipart/alternative part, with `plain` first.
3. `links_head`, and each link's `line`.
4. Each attachment's `head`, and its file in base64, in lines of 76 characters that each end in CR LF.
5. `closing`.

`message_bytes` is `reserved_bytes` plus the exact size of 2 to 5.

The outbox's `room_bytes` is `limit_bytes` less those four, so it's the reserve and whatever the plan
left unused. If `own_bytes` is larger, `send` gives 409 `too_large`, with the size that the mail would
have had. The issue stays approved, so a writer can reopen it and reserve more.

A `title` may be any text, even with line breaks, so encode it before using it in a header.

## What's proved, and what's tested
The proofs cover every input on which the code returns, and trust the server library's store.

**Proved of the planner** (src/plan.stet):
- A plan has each asset once, as one of its own scored versions, and never links one that must be
  attached. A link is to the highest-scored version, with ties broken as NOTES.md says.
- An attachment's head has its version's type and file name. A link's line has its asset's name and
  its address, which ends in its version's id.
- A plan's size is within the limit. That counts the reserve and parts 2 to 5 of "Building the mail",
  with every CR LF.
- No other such selection that fits has a higher score, or the same score in a smaller message. A link
  scores 0.
- A plan is only refused if none fits. The refusal names an asset with no scored version, or gives
  exactly the smallest limit that would be enough.

**Proved of the opening** (src/opening.stet and src/planned.stet):
- A plan's opening is what the encoder makes of the text that it was planned from, and with no text
  there's none.
- An encoded subject has only printable ASCII and line breaks that are followed by a space, so it
  can't start another header.
- An encoded `plain` or `html` never has `=_`, with which both boundaries begin, so it can't start
  another part. The layout around them, and that they decode to what was given, are only tested.

**Proved of every route that saves anything** (src/rules.stet):
- An approval saves a plan with all that's proved of the planner, for the issue's limit, reserve and
  assets as they are at that moment. That its opening is from the issue's present text, and not an
  earlier one, is only tested.
- An approved plan's entries are in the order of their names, and its links end in `/files/`, the
  issue's id and their version's.
- An approved issue's assets don't change. It's sent with the manifest, text and limit that it had.
- A sent issue is never changed or removed, and its assets keep each version that it links or attaches.
- The change that sends an issue also records it as unconfirmed, and no other change does. So a
  confirmation is never undone.

These are about each change, so they don't vouch for rows that an older release saved.

**Proved of the functions behind the replies:**
- An issue passes `send`'s check of its form just when it's approved, any stated `has_text` is so of it,
  and `own_bytes` and the rest of its mail together fit its limit. The `room_bytes` that's worked out
  for an issue is the most that passes. The check of its files is only tested.
- The outbox's `issues` has only approved issues, so never a sent one. Its `unconfirmed` has just the
  ids that are recorded as unconfirmed. The `has_text` that's worked out for an issue is true just if
  it has one.
- The check before a mail is served passes just if the issue has a text, and either it's sent or the
  caller counts as a writer.
- A manifest as it's shown has just the plan's links and attachments, in order, with their version
  ids, hashes, scores and texts. It has the plan's boundary, opening and closing, and its issue's
  title and limit. Its `message_bytes` is the sum of the parts in "Building the mail".
- A reader's link finds the versions that a sent issue links, and no others. Any other link is refused
  just as a server with no data would refuse it. That says nothing of how long a reply takes.

**Proved of the function that removes a key's uploads** (src/removal.stet):
- It removes every version that's recorded as that key's, except those that a sent issue links or
  attaches, and it removes no others. That an upload is recorded under the right key is only tested.
- Each version that's left keeps its score and its file, and each asset that's left keeps its mark. An
  asset goes only if it has no versions left.
- An approved issue becomes a draft if it loses a version, and otherwise stays approved. Nothing else
  about any issue changes, including its text, and nor does any key.
- It counts each of the key's versions once: as kept if it's still there, and otherwise as removed.
  `kept_in` has just the issues that still have one, each once, in the order of their ids.
- Together with what's proved of every route, that means an issue is never sent with a version that
  was removed.

**Checked on every change, and not proved:** a version arrives with no score, its file is never
replaced, and only a writer changes a text, scores, marks, approves, or deletes an asset that's marked
or was left empty. No upload takes a key past 5,000 versions in unsent issues. Counting those is only
tested.

**Checked on every download, and not proved:** a mail has exactly `message_bytes` less `reserved_bytes`
bytes, or else it's broken off.

**Only tested:**
- That the routes save what was asked for, accept what's valid, preview the current plan, and send
  what those functions return, with the right files.
- That `send` makes its check, with the size and `has_text` that it was given, the order of its
  refusals, and that `too_large` gives the mail's size. Nothing can check that `own_bytes` is true.
- That `send` refuses just the issues with a lost, cut, changed or swapped file, and that other writes
  go on while it reads.
- That an issue stays unconfirmed until `POST …/mailed`, through crashes and power losses, and what
  `mailed` shows. That the outbox has every approved issue, and the order of its lists.
- That data from before confirmations opens, with its sent issues counted as mailed, and that data
  from before texts shows the same manifests.
- That the opening has the exact layout and encoding, and that mail parsers get the subject and text
  back, with no other header or part.
- That `GET …/mail` joins the manifest's parts, and gives a sent issue the same bytes after cleanups,
  restarts and a new `PUBLIC_URL`.
- That only the service can use its second port, and that it starts just when `PORT` is free.
- That a mail that has begun goes on after a SIGTERM. It has about 8 seconds, and is then cut off.
- That a removal's reply has the right `bytes_freed` and `reopened`, that its ids are oldest first, that
  a writer's name removes nothing, which emptied assets are held, and that the files are freed. That
  it's whole or not at all through crashes, and that 5,000 versions can be removed at 64M.
- That a version's hash, size and type are those of its upload.
- That the manifest builds a valid mail, including the wording of `links_head` and `closing`.
- That a link begins with `PUBLIC_URL`, and that its path reaches the download route.
- Who may use each route, that a key's token isn't kept, and that HTML is served as plain text.
- That the files on disk survive cleanups, crashes and power losses.
- The limits on assets, versions and sizes. The largest issue is planned in about a second.

`stet prove --thorough` and `stet test --thorough --scripts` run all of this, except that they try the
limit on an issue's files at a small size. After `stet build`, slow/full_issue.py tries it at 8 GiB,
sends that issue and fetches its mail of 11.8 GB. Measured by hand, the service's memory peaked at 33 MB.
slow/long_removal.py removes 150,000 versions at once, which takes about 4 seconds, and
slow/many_restarts.py kills and starts the service 20,000 times.
