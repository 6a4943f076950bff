# Newsletter attachment budget

This is an HTTP service that keeps a newsletter within its size limit. Contributors upload each
picture or handout, which is called an asset, in several sizes, which are its versions. A writer
scores the versions, marks the assets that must be attached, and adds the text. The service then
attaches the versions that give the highest total score and still fit, counting every byte of mail
encoding, and turns the other assets into download links. Once the writer approves that plan, a
separate program fetches the finished mail and sends it. One server is for one newsletter.

## A first issue
Build the service, and start it with a token for one writer:

    stet build
    export WRITER=$(python3 -c 'import secrets; print(secrets.token_hex(24))')
    WRITER_TOKENS=wendy:$WRITER PUBLIC_URL=http://127.0.0.1:8080 tmp/main &
    curl -s --retry 5 --retry-connrefused 127.0.0.1:8080/healthz    # This waits until it's up.

In the same shell, start an issue of at most 100,000 bytes. Give it a picture in two sizes, and a
handout. Random bytes stand in for the files.

    api() { route=$1; shift; curl -sS -H "Authorization: Bearer $WRITER" "127.0.0.1:8080$route" "$@"; }
    id_of() { cut -d '"' -f 4; }
    add() {    # This takes an asset's name, a file's name, its size and its score.
      versions=$issue/assets/$1/versions
      version=$(head -c $3 /dev/urandom |
        api "$versions?file_name=$2" -H 'Content-Type: image/jpeg' --data-binary @- | id_of)
      api $versions/$version/score -X PUT --json "{\"score\":$4}"
    }

    issue=/issues/$(api /issues --json '{"title":"Week 1","limit_bytes":100000,"reserved_bytes":500}' | id_of)
    api $issue/text -X PUT --json '{"subject":"Week 1","plain":"Dear reader,\nSee you at the fête.\n"}'
    add fete large.jpg 90000 90
    add fete small.jpg 30000 60
    add handout handout.jpg 200000 50
    api $issue/plan

The plan attaches small.jpg and links the handout, for a `total_score` of 60. The large picture scores
higher and looks as if it would fit, but its 90,000 bytes encode to 123,158. With more room, the plan
attaches it instead, and scores 90:

    api $issue -X PATCH --json '{"limit_bytes":130000}'
    api $issue/plan

Approve that plan, and then do what a sending program would. The whole mail ends up in tmp/week1.eml.

    api $issue/approval -X POST
    printf 'From: news@example.com\r\nTo: reader@example.com\r\n' > tmp/week1.eml
    api $issue/send --json "{\"own_bytes\":$(wc -c < tmp/week1.eml),\"has_text\":true}"
    api $issue/mail >> tmp/week1.eml
    api $issue/mailed -X POST    # A sending program does this once the mail has gone.
    curl -sS 127.0.0.1:8080/files/${issue#/issues/}/$version | wc -c    # This is the handout's link.
    kill $!

## How a plan is chosen
Each asset goes out once, either as one attached version or as a link. Only attached versions count
toward the total, so a link scores 0. Of the selections with the highest score, the smallest message is
chosen. A version with no score never goes out, and an asset with no scored version holds up its issue.
Links and attachments are each in the order of their assets' names.

The limit is on the whole message, so `reserved_bytes`, which may be 0, keeps room for what the sending
program writes. With a text, that's only headers such as From and To. Without one, it's all the headers
and the first part.

## Running it
These environment variables set it up. The first two are required.

| Setting | What it is |
|-|-|
| `WRITER_TOKENS` | Each writer's `name:token`, with commas between |
| `PUBLIC_URL` | Where readers reach the service. It's in every link, so it has to keep working. It may have 500 characters, and no query. If it has a path, a proxy has to strip that |
| `DATA` | The folder for its data and files, which is data/ by default |
| `DATA_THERE` | Set it to 1 after the first start. Otherwise a mistyped `DATA` starts an empty service, where every link gives 404 |
| `HOST`, `PORT` | Where it listens, which is 127.0.0.1:8080 by default |
| `HOSTS` | The host names that it answers to, including the one in `PUBLIC_URL`, or else every link gives 421 |
| `STET_MEMORY` | The most memory that it may use, such as `256M`. By default that's the container's or the machine's |
| `STET_BEHIND_PROXY` | Set it to `https` behind a TLS proxy, so that a busy server can tell readers apart |

It also listens on a free port of 127.0.0.1, from which it reads stored files for a mail or a `send`.
Only the service itself can use that port, and it has to be able to connect to it.

### Backups
To make a whole backup, stop the service, wait until it has exited, and copy all of `DATA`, along
with any subfolder that's a link to another disk. Only then start it again.

    tar -czhf backup.tar.gz -C "${DATA:-data}" .

A copy that's made while it runs can lack files, and still start with no warning. To restore a backup,
unpack it into an empty folder, and start the service with that as `DATA`.

### Memory
Files stay on disk, but everything else is kept in memory, and 64M is only enough for light use. When
memory runs short, requests get 500, 503 or 507. These were measured:
- At 64M, a plan of 85 assets with top scores got 507. At 128M, a plan of 100 worked.
- About 185 sent issues with texts of 100 KB filled 64M. No route frees a sent issue's text.
- So did 97,000 writes with idempotency keys, until the service was restarted.

Removing a key's uploads is one change, so it has to fit in memory, or else be repeated with a higher
`STET_MEMORY`. It can have over 5,000 versions if the key was already over its limit, or has unused
versions in sent issues, which a `cleanup` of each takes away in smaller steps. These were measured
with the longest names and types, and no other data:

| Versions removed | Enough, with 16 in each asset | Enough, with one in each asset |
|-|-|-|
| 5,000 | 64M | 64M |
| 25,600 | 128M | 192M |
| 67,200 | 256M | 384M |
| 150,000 | 640M | 768M |

## Routes
Callers send a bearer token, which is a writer's or a key's. A writer may use every route. An issue
goes from `draft` to `approved` to `sent`, and only a draft can be edited. A manifest is a plan as the
service shows it. Below, `…` is `/issues/:id`, and `…/V` is `…/assets/:name/versions/:version_id`.

| Route | Who | What it does |
|-|-|-|
| `POST /keys` | writer | Takes a `name` and a `role` (`contributor` or `sender`), and shows a `token` once |
| `GET /keys`, `DELETE /keys/:id` | writer | Lists or revokes keys |
| `DELETE /keys/:id/uploads` | writer | Removes the versions that a key uploaded, as "Keys and their uploads" describes |
| `POST /issues` | writer | Takes `title`, `limit_bytes` and `reserved_bytes` |
| `PATCH …`, `DELETE …` | writer | Changes any of those, or deletes the draft and its files |
| `GET /issues?from=&limit=`, `GET …` | contributor | Shows issues, newest first. Pass a page's `next` as `from`. A sent issue has `sent_at`, and `mailed`, which is true once it's confirmed |
| `PUT …/text`, `GET`, `DELETE` | writer | Sets, shows or deletes the text, which is a `subject` of up to 200 characters, and `plain` and an optional `html` of up to 200,000 bytes each. Without one, `GET` and `DELETE` give 404 `no_text` |
| `POST …/assets/:name/versions?file_name=` | contributor | Adds the body as a new version, with its `Content-Type` and no score. A version's file is never replaced |
| `GET …/assets`, `GET …/V` | contributor | Lists the assets, or downloads a version |
| `DELETE …/V` | contributor | Deletes a version. For a contributor, it has to be their own, and unscored |
| `PUT …/V/score` | writer | Takes a `score` from 0 to 1000, or null to leave the version out |
| `PATCH …/assets/:name`, `DELETE` | writer | Sets `must_attach`, or deletes the asset |
| `GET …/plan` | writer | Previews the manifest |
| `POST …/approval`, `DELETE` | writer | Saves the manifest, or makes the issue a draft again |
| `GET /outbox` | sender | Lists the approved `issues` (`id`, `title`, `boundary`, `room_bytes`, `has_text`), and the sent ones that are `unconfirmed` (`id`, `title`, `sent_at`). Each list has the oldest issue first |
| `POST …/send` | sender | Takes `own_bytes` and an optional `has_text`. If the mail fits and its files are whole, marks the issue as sent, for good, and returns its manifest. It succeeds once, but see the warning in "Sending an issue" |
| `POST …/mailed` | sender | Confirms that a sent issue was mailed, for good. It may be repeated |
| `GET …/manifest`, `GET …/files/:version_id` | sender | Gets a sent issue's manifest or files |
| `GET …/mail` | sender | Gets the finished mail, as `message/rfc822`, or 404 `no_text`. A sender gets 409 `not_sent` until the issue is sent. A writer may fetch it at any stage, and a draft's follows its plan |
| `POST …/cleanup` | writer | Deletes the versions that a sent issue didn't use |
| `GET /files/:id/:version_id` | anyone | A reader's download link |

An error has an `error` code and a `message`. A plan is refused with 409 `too_large`, whose message
gives the limit that would be enough, or 409 `unscored`, whose `field` names the asset. To retry a
write safely, send an `Idempotency-Key` header.

## Keys and their uploads
A key may have 5,000 versions in issues that aren't sent, and one more gives 409 `too_many`. A key
that's already over that keeps its versions. Writers have no such limit.

`DELETE /keys/:id/uploads` removes the versions that a key uploaded, even once it's revoked, **except
those that a sent issue links or attaches**. It gives `versions_removed`, `bytes_freed` and `reopened`,
which is the ids of the approved issues that lost a version and are drafts again. It also gives
`versions_kept`, the number that stay, and `kept_in`, the ids of their issues. Both lists have the
oldest issue first. It doesn't revoke the key, so if a token has leaked, do that first.

**Note a key's id before you revoke it.** No route shows it afterward, and a removal by the key's name
removes nothing.

## Sending an issue
The sending program finds an issue in the outbox's `issues`, builds and measures its own part, and
takes these steps. If the issue `has_text`, its own part is only headers such as From and To.

1. `POST …/send` with that size as `own_bytes`, and the `has_text` that the outbox showed. This gives
   the manifest, makes the links work, and moves the issue to `unconfirmed`. It's never in `issues` again.
2. `GET …/mail`, and put its own part in front. Discard a download that's short of its Content-Length,
   and fetch it again. Without a text, build the mail from the manifest instead, as below.
3. `POST …/mailed`, once the mail has gone. This takes it out of `unconfirmed`.

**Give each sending program its own key.** `send` succeeds once, but a repeat with the same token and
`Idempotency-Key` gets the first reply, even once the issue is confirmed. So sending programs that share
both each get 200, and that reply doesn't show that the issue still has to be mailed.

If the issue has gained or lost its text since the outbox was read, `send` gives 409 `changed`. The
issue stays approved, so read the outbox again. A `has_text` that's left out or null isn't checked, so
such a sending program could mail its own text in place of the approved one.

`send` first reads every file that the issue links or attaches, which took 8 seconds for 8 GiB, so allow
it time. If one isn't as it was uploaded, it gives 409 `unreadable`, whose `field` is the first such
asset by name. The issue stays approved. Put the file back from a backup, or have a writer reopen the
issue and replace that version.

**An unconfirmed issue may or may not have reached readers,** since a sender can crash before it mails
one, or just after. So check your mail server's records. If it didn't go, the mail and the manifest
can be fetched again. Issues that were sent before there were confirmations count as mailed.

## Building the mail
A mail has these parts. With a text, `GET …/mail` gives 2 to 5, joined. Without one, the sending
program joins them, as `build_mail` in test/mail_from_manifest.py does.

1. The sending program's own headers, each ending in CR LF. Without a text, those include the ones for
   a multipart/mixed message with the issue's `boundary`, and its own first part follows, ending in
   CR LF. Their size is `own_bytes`, with an allowance for any headers that relays will add.
2. `opening`, which a manifest has only if there's a text. It has the Subject, MIME-Version and
   Content-Type headers, and then the text in quoted-printable, with CR LF for each LF or CR LF. With
   `html`, that's a multipart/alternative part, with `plain` first.
3. `links_head`, and each link's `line`.
4. Each attachment's `head`, and its file in base64, in lines of 76 characters that each end in CR LF.
5. `closing`.

`message_bytes` is `reserved_bytes` plus the exact size of 2 to 5.

The outbox's `room_bytes` is `limit_bytes` less those four, so it's the reserve and whatever the plan
left unused. If `own_bytes` is larger, `send` gives 409 `too_large`, with the size that the mail would
have had. The issue stays approved, so a writer can reopen it and reserve more.

A `title` may be any text, even with line breaks, so encode it before using it in a header.

## What's proved, and what's tested
A proof covers every input on which the code returns, and trusts the server library's store. What's
proved of every change (src/rules.stet) doesn't vouch for rows that an older release saved. What's
*checked* isn't proved, but the service refuses a change or breaks off a download that would break it.

Throughout, it's only tested that the routes accept what's valid, save what was asked for, and send what
the proved functions return, with the right files.

### The plan is the best one that fits
- **Proved:** A plan has each asset once, as one of its own scored versions, and never links one that
  must be attached. It's within the limit, counting the reserve and parts 2 to 5 of "Building the mail",
  with every CR LF. No other such selection that fits has a higher score, or the same score in a smaller
  message. A plan is only refused if none fits, and the refusal names an asset with no scored version,
  or gives exactly the smallest limit that would be enough.
- **Only tested:** A preview shows the current plan. The limits on assets, versions and sizes hold, and
  the largest issue is planned in about a second.

### What's sent is what the writer approved
- **Proved:** An approval saves such a plan, for the issue's limit, reserve and assets at that moment.
  The assets then don't change, and the issue is sent with the manifest, text and limit that it had.
  `send`'s check passes just when the issue is approved, any stated `has_text` is so, `own_bytes` and the
  rest of the mail fit the limit, and that manifest's files were reported whole. The `has_text` that's
  worked out for the outbox is right, and its `room_bytes` is the most that fits.
- **Checked:** A version arrives with no score, and its file is never replaced.
- **Only tested:** An approval's opening is from the present text, and not an earlier one. `send` makes
  its check with what it was given, refuses in the right order, and gives the size with `too_large`. It
  finds just the files that are lost, cut, changed or swapped, and other writes go on while it reads.
  Nothing can check that `own_bytes` is true.

### The mail is well formed, and has the planned size
- **Proved:** An attachment's head has its version's type and file name, and a link's line has its
  asset's name and its address. A manifest as it's shown has just the plan's entries, with their ids,
  hashes, scores and texts, in the order of their names. It has the plan's boundary, opening and closing,
  and the issue's title and limit, and its `message_bytes` is the sum of its parts. A plan's opening is
  the encoding of the text that it was planned from, if there is one. An encoded subject can't start
  another header, and an encoded `plain` or `html` can't start another part.
- **Checked:** A mail that's served has exactly `message_bytes` less `reserved_bytes` bytes.
- **Only tested:** The layout, the wording and the encoding make a valid mail, from which parsers get the
  subject and text back, with no other header or part. `GET …/mail` joins the manifest's parts, and has
  about 8 seconds to finish after a SIGTERM. A version's hash, size and type are those of its upload.

### A sent issue lasts, and so do its links
- **Proved:** A sent issue is never changed or removed, and keeps each version that it links or attaches.
  A link is to its asset's highest-scored version, with ties broken as NOTES.md says, and ends in
  `/files/`, the issue's id and the version's. A reader's lookup finds just the versions that a sent
  issue links.
- **Only tested:** A link begins with `PUBLIC_URL` and reaches the download route. Files survive cleanups,
  crashes and power losses, and a sent mail stays the same through those and a new `PUBLIC_URL`. Data from
  before texts or confirmations opens, with the same manifests and its sent issues counted as mailed.

### No issue is lost, or offered for sending twice
- **Proved:** The change that sends an issue records it as unconfirmed, and no other change does, so a
  confirmation is never undone. The outbox's `issues` has only approved issues, and its `unconfirmed` has
  just those that are recorded so.
- **Only tested:** An issue stays unconfirmed until `POST …/mailed`, through crashes and power losses, and
  `mailed` shows which it is. The outbox has every approved issue, and its lists are in order.

### A removal takes just one key's uploads
- **Proved:** It removes the versions that are recorded as that key's, except those that a sent issue
  uses, and no others. What's left keeps its score, file and mark, and an asset only goes if it has no
  versions left. An approved issue becomes a draft just if it loses a version, so none is sent with one
  that was removed. Nothing else about any issue or key changes. Each of the key's versions is counted
  once, as removed or kept, and `kept_in` has just the issues that still have one, each once.
- **Checked:** No upload takes a key past 5,000 versions in unsent issues.
- **Only tested:** An upload is recorded and counted under the right key, and a writer's name removes
  nothing. `bytes_freed` and `reopened` are right, the lists are oldest first, the right emptied assets
  are held, and the files are freed. A removal is whole or not at all through crashes, and one of 5,000
  versions works at 64M.

### Callers get only what's theirs
- **Proved:** The check before a mail is served passes just if the issue has a text, and either it's sent
  or the caller counts as a writer. A link that isn't live is refused just as a server with no data would
  refuse it, though that says nothing of how long the reply takes.
- **Checked:** Only a writer changes a text, scores, marks, approves, or deletes an asset that's marked or
  was left empty.
- **Only tested:** Each role is refused the routes that aren't for it, a key's token isn't kept, and HTML
  is served as plain text. Only the service can use its second port, and it starts just when `PORT` is
  free and `PUBLIC_URL` is usable.

### Running the checks
`stet prove --thorough` and `stet test --thorough --scripts` run all of this, except that they try the
limit on an issue's files at a small size. The tests in src/ share the helpers in src/scene.tests, and
the scripts in test/ share test/service.py. After `stet build`, these longer scripts can be run by hand:
- slow/full_issue.py fills an issue with 8 GiB, sends it and fetches its mail of 11.8 GB. The service's
  memory peaked at 33 MB during that.
- slow/long_removal.py removes 150,000 versions at once, which takes about 4 seconds.
- slow/many_restarts.py kills and starts the service 20,000 times.
