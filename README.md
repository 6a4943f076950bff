# Newsletter attachment budget

An HTTP service that stores several sizes of each newsletter asset, and chooses which to attach or
link so that an issue fits its size limit. Contributors upload, a writer scores and approves, and a
separate program sends. One server is for one newsletter.

## Running it
Build it with `stet build`, which writes tmp/main. Then:

    export WRITER=$(python3 -c 'import secrets; print(secrets.token_hex(24))')
    WRITER_TOKENS=wendy:$WRITER PUBLIC_URL=http://127.0.0.1:8080 tmp/main &

| Setting | |
|-|-|
| `WRITER_TOKENS` | Each writer's `name:token`, with commas between |
| `PUBLIC_URL` | Where readers reach the service. It's in every link, so it has to keep working |
| `DATA` | The folder for its data and files, which is data/ by default. Back it up |
| `HOST`, `PORT` | Where it listens, which is 127.0.0.1:8080 by default |
| `HOSTS` | The host names that it answers to, including the one in `PUBLIC_URL` |

This takes one picture from upload to sending:

    api() { path=$1; shift; curl -sS -H "Authorization: Bearer $WRITER" "127.0.0.1:8080$path" "$@"; }
    id_of() { cut -d '"' -f 4; }
    head -c 90000 /dev/urandom > fete.jpg

    issue=/issues/$(api /issues --json '{"title":"Week 1","limit_bytes":100000,"reserved_bytes":8000}' | id_of)
    versions=$issue/assets/fete/versions
    version=$(api "$versions?file_name=fete.jpg" -H 'Content-Type: image/jpeg' --data-binary @fete.jpg | id_of)
    api $versions/$version/score -X PUT --json '{"score":80}'
    api $issue/plan    # It's a link, since 90,000 bytes encode to 123,158.
    api $issue/approval -X POST
    api $issue/send -X POST
    curl -sS 127.0.0.1:8080/files/${issue#/issues/}/$version | cmp - fete.jpg

## Routes
Callers send a bearer token. A writer may use every route. An issue goes from `draft` to `approved`
to `sent`, and only a draft can be edited. Below, `…` is `/issues/:id`, and `…/V` is
`…/assets/:name/versions/:version_id`.

| Route | Who | What it does |
|-|-|-|
| `POST /keys` | writer | Takes a `name` and a `role` (`contributor` or `sender`), and shows a `token` once |
| `GET /keys`, `DELETE /keys/:id` | writer | Lists or revokes keys |
| `POST /issues` | writer | Takes `title`, `limit_bytes` and `reserved_bytes` |
| `PATCH …`, `DELETE …` | writer | Changes any of those, or deletes the draft and its files |
| `GET /issues?from=&limit=`, `GET …` | contributor | Shows issues, newest first. Pass a page's `next` as `from` |
| `POST …/assets/:name/versions?file_name=` | contributor | Adds the body as a version, with its `Content-Type` |
| `GET …/assets`, `GET …/V` | contributor | Lists the assets, or downloads a version |
| `DELETE …/V` | contributor | Deletes a version. For a contributor, it has to be their own, and unscored |
| `PUT …/V/score` | writer | Takes a `score` from 0 to 1000, or null to leave the version out |
| `PATCH …/assets/:name`, `DELETE` | writer | Sets `must_attach`, or deletes the asset |
| `GET …/plan` | writer | Previews the manifest |
| `POST …/approval`, `DELETE` | writer | Saves the manifest, or makes the issue a draft again |
| `GET /outbox` | sender | Lists the approved issues |
| `POST …/send` | sender | Marks the issue as sent, for good, and returns its manifest. It succeeds once |
| `GET …/manifest`, `GET …/files/:version_id` | sender | Gets a sent issue's manifest or files |
| `POST …/cleanup` | writer | Deletes the versions that a sent issue didn't use |
| `GET /files/:id/:version_id` | anyone | A reader's download link |

An error has an `error` code and a `message`. A plan is refused with 409 `too_large`, whose message
gives the limit that would be enough, or 409 `unscored`, whose `field` names the asset. To retry a
write safely, send an `Idempotency-Key` header.

## Building the mail
The sending program joins these, as `build_mail` in test/mail.py does:

1. Its own headers, for a multipart/mixed message with the manifest's `boundary`, and its own first
   part, ending in CR LF. These have to fit in `reserved_bytes`, along with any headers that relays
   will add.
2. `links_head`, and each link's `line`.
3. Each attachment's `head`, and its file in base64, in lines of 76 characters that each end in CR LF.
4. `closing`.

`message_bytes` is `reserved_bytes` plus the exact size of 2, 3 and 4.

## What's proved, and what's tested
Proved, for every input on which the code returns, and trusting the server library's store:
- A file's encoded size is that of base64 in 76-character lines, with every CR LF.
- A plan's counted size is within the limit. No other selection that fits has a higher score, and a
  plan is only refused if none fits. Each scored version is considered, and a link where it's allowed.
- A plan has each asset once, as one of its own scored versions, and never links one that must be
  attached.
- No route changes or removes a sent issue, and its manifest is the one that was approved.
- The lookup behind a reader's link finds the files that a sent issue links, and no others.

Checked on every change: a saved manifest fits its issue's limit, and an approved issue's assets stay
as they are.

Only tested: that the manifest's JSON builds a valid mail of exactly the counted size; that the routes
give the planner the issue's current assets; how ties are broken and which version is linked; the
smallest limit in a refusal; who may use each route; and that the files themselves survive cleanups,
crashes and power losses. The largest issue that's allowed is planned in about a second.
