# Reviews

## 2027-01-07, of 1e9379e

### Bugs
**1. A key's uploads can't be removed once they take about a quarter of the memory limit.**
- Input: start with `STET_MEMORY=64M`. Make 16 drafts, and with one contributor's key fill each with
  100 assets of 16 one-byte versions. That's 25,600 uploads, which are all accepted, in 20 seconds.
  Revoke the key, and call `DELETE /keys/:id/uploads`.
- Right answer: 200, with `versions_removed` 25600. NOTES.md says that a removal "has no limit on its
  size or time", and a flood from a leaked token is what the route is for.
- What it did: 500 `unsure` ("it may have been done, so check before you try again"), and removed
  nothing. It does the same on a retry and after a restart, when the log shows 17 of 64 MB in use.
  19,200 versions are removed. With `STET_MEMORY=256M` and 120,000 versions (78 MB), it gives 507
  `over_memory`, "ask for less at a time", which the route has no way to do.
- If the key goes on until its uploads get 507 (68,000 versions at 64M, in under a minute), the writer
  also gets 507 for the removal, for deleting any of those drafts and for a new issue. The sender gets
  507 for `send` of an issue that was already approved. A restart doesn't help. Deleting a single asset
  worked. The removal of that many still failed at 160M, and worked at 256M.
- Nothing is lost or half removed. With no `STET_MEMORY`, the limit is the container's or the
  machine's memory, so a large machine needs a far larger flood.

**2. Rarely, the service fails to start on a port that's free.** This one is minor.
- Input: `PORT=37391`, which is in the range from which Linux picks free ports. Kill the service, wait
  for it to end, and start it again, many times, with no callers.
- Right answer: it starts, since no other process has the port.
- What it did: 3 of 11,266 starts exited with 1 and "can't listen on port 37391: the address is already
  in use". The next start worked. With `PORT=18091`, none of 47,596 failed. The default port is outside
  that range too.

### For the owner to decide
Each of these was seen, and looks deliberate.
- **A removal doesn't say what it left.** If a key's only versions are ones that a sent issue uses, the
  reply is 0, 0 and an empty list, just as for a key with no uploads. The link still works, and an
  unconfirmed issue's mail still has the attachment. So a writer may tell someone that their pictures
  are gone when they aren't. This goes with the first open question in NOTES.md.
- **No route shows a revoked key's id,** and README.md says to revoke a leaked key first. A writer who
  didn't note the id has to find it in the server's log. Giving the key's name, or its id in capitals,
  gets 200 with 0, 0 and an empty list, while its uploads stay.
- **One contributor can block the rest.** After one made 100 assets, another's new asset got 409
  `too_many`. Nothing limits a key's uploads across issues, which is how bug 1 arises.
- **An upload that's still arriving is saved after a removal,** unless the key has been revoked.
- **A writer who has left loses their uploads** to a removal by their name, if that's 32 hex digits.
- **SIGTERM gives a mail about 8 seconds.** A 25 MiB attachment that was being read at 1 MB/s was cut
  off, so the sender has to fetch it again.

### What else was tried, and held
All of it was run against the built service.
- 39 runs of 500 random steps against a model in Python: uploads, scores, marks, deletions, approvals,
  sends, cleanups, removals, revocations and kills. Each approved plan was compared with a brute-force
  search, and its mail read with Python's parser. Texts had lone CRs, NULs, `=_`, `=?` and emoji.
- 300 races of a removal, two sends and a fetch of the mail, and kills during a removal of 12,800
  versions. It was always whole or not at all, and its files were freed after the restart.
- Mails through the second port: with `HOSTS`, `STET_BEHIND_PROXY` and proxy variables set, odd names
  and content types, 100 attachments, 400 fetches at once, a 55 s pause, and readers that took over
  3 minutes. With `STET_MEMORY=64M`, fetches past about 60 at once get 503 or are cut short, near the
  number that NOTES.md gives.
- Repeated and reused idempotency keys, a revocation during an upload, gzipped and partial uploads,
  bad JSON, and a stranger asking for versions that aren't linked.

## 2027-01-08, of acaac3e

### Bugs
None new. This review looked where the one above didn't. The code hasn't changed since then, so its
two bugs are still open.

### For the owner to decide
Each of these was seen. The first matters most.
- **An issue can be sent for good with a file that's lost.** README.md says to back up `DATA`, but not
  how. With the service running, copy DATA/blobs, let two uploads arrive, and then copy the rest. The
  copy starts with no warning, and those versions can be scored, approved and sent. Then the mail and
  the link give 503, the issue can't be reopened, and /healthz says ok. Copies that were made with the
  service stopped were whole.
- **`send` isn't tied to the approval that the sender saw.** A sender reads `has_text` false in the
  outbox, and a writer then reopens the issue, adds a text and approves it. `send` gives 200, so a
  sender that goes by `has_text`, as README.md says to, would mail its own text. Only the manifest's
  `opening` shows the change. The other way round, `send` gives 200 and the mail gives 404 `no_text`.
- **An approval isn't tied to what the writer previewed.** If the text is replaced in between, as by
  a second writer, the new one is approved.
- **Two copies of a sending program can both be told that they sent an issue,** if they share a token
  and make their `Idempotency-Key` from the issue's id. Eight such calls at once all got 200. NOTES.md
  has the rule, but README.md only says that `send` "succeeds once".
- **README.md doesn't say how much memory the service needs,** and its one figure is 33 MB.
  - With `STET_MEMORY=64M`, a draft of 85 assets, each one version of 1,000 bytes scored 1000, can't be
    planned. The plan gives 507 `over_memory`, and the approval 500 `unsure`. 84 assets work, and the
    largest issue works at 128M.
  - Each sent issue takes over twice its text's size in memory, and no route frees that. With texts of
    100 KB, the 193rd text got 503 at 64M, and the 391st `send` got 507 at 128M. Links still worked.
  - A contributor can fill memory and leave nothing to remove, by uploading and deleting a version with
    a new `Idempotency-Key` each time. At 64M that took 98,000 requests, in a minute. After the key was
    revoked, its removal gave 0, and a new issue and a `send` got 507. They worked after a restart.
- **`curl -C -` can't resume a link's download,** though the reply has `Accept-Ranges: bytes`. A range
  is only served with `If-Range`. `wget -c` ends with the right file.

### What else was tried, and held
All of it was run against the built service.
- Stored files that were cut short, swapped, missing or had a bit changed. The link and the mail gave
  503 or were broken off, and never a whole reply with wrong bytes. After a clean stop, a journal that
  was cut short, changed or missing was refused at the start. An older journal didn't make it delete
  newer files.
- A full or failing disk, by a limit on file size and by 163 errors injected into writes, syncs, opens,
  renames and deletions. With retries, each of 200 issues was made and sent once, with the right link
  and no stray file.
- Links with tracking queries, other sites' headers, stale credentials, HEAD and ranges, and 25 content
  types. Uploads that were cut short, or that reused an idempotency key with other bytes.
- 900 stalled readers, and 300 steady ones beside six mails. 1,000 abandoned mails, a pause of 130 s in
  one with `STET_BEHIND_PROXY`, and 1,500 fetches of one with 100 attachments. Stalled uploads that held
  an issue's whole quota let go of it 15 s after their key was revoked.
- Ten years of weekly issues, 16 of the largest plans at once, a second server on the same `DATA`, odd
  values of `HOST` and `PUBLIC_URL`, and the example in README.md.

The toolchain's own backup tool wasn't tried, since `stet deploy backup` needs a download that this
copy of Stet doesn't have.
