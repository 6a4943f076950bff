// The routes for the sending program.
//
// It only gets a manifest by marking the issue as sent. If it could mail one first, and crashed
// before it said so, a writer could reopen the issue and break links that readers already have.
// It may also crash before it mails one, so a sent issue is listed as unconfirmed until it says so.
import error
import json { Json }
import server/http { Request, Response }
import server/verbs { Verbs }
import ./access { Sender }
import ./manifest_view { ManifestView }
import ./plan { Manifest }
import ./selection { Frame, size_of }
import ./state { ByteCount, database, Issue, StageKind, State }
import ./stored_files

// `send` reads all the files that its issue uses, which may be 8 GiB.
const reading_files = http.Options { time_limit: forever }

pub fn add_routes(edit router: http.Router<Text>) {
  router.read("GET /outbox", outbox)
  router.with(reading_files, group => group.write("POST /issues/:id/send", send))
  router.write("POST /issues/:id/mailed", confirm_mailed)
  router.read("GET /issues/:id/manifest", show_manifest)
  router.stream("GET /issues/:id/files/:version_id", download)
}

data Waiting is Json { id: Text, title: Text, boundary: Text, room_bytes: Int, has_text: Bool }
data Unconfirmed is Json { id: Text, title: Text, sent_at: Moment }
data Outbox is Json { issues: List<Waiting>, unconfirmed: List<Unconfirmed> }

fn outbox(_: Sender, request: Request) -> Outbox {
  database.read(request, state => outbox_of(state))
}

// In each list, the oldest issues come first.
fn outbox_of(state: State) -> Outbox {
  claim every waiting in result.issues { state.issues.row(waiting.id)?.stage is some(:approved(_)) }
  claim every id: Text {
    (any listed in result.unconfirmed { listed.id == id })
      == (state.unconfirmed.row(id) is not none)
  }

  approved = state.issues.all_with_key(it => it.stage, StageKind.approved.name)
  Outbox {
    issues: approved.map(row => view_waiting(row.key(), row.value())),
    unconfirmed: state.unconfirmed.keys_in(:all).map(id => view_unconfirmed(state, id)),
  }
}

fn view_waiting(id: Str, issue: Issue) -> Waiting {
  claim result.id == id and result.title == issue.title
  claim result.has_text == (issue.text is not none)
  claim issue.stage is :approved(manifest)
    and result.boundary == manifest.boundary
    and every own_bytes: ByteCount {
      (own_bytes <= result.room_bytes) == fits(own_bytes, manifest, issue.limit_bytes)
    }

  :approved(manifest) = issue.stage else panic("only approved issues are waiting")
  room_bytes = issue.limit_bytes - manifest.added_bytes()
  Waiting {
    id,
    title: issue.title,
    boundary: manifest.boundary,
    room_bytes,
    has_text: issue.text is not none,
  }
}

fn view_unconfirmed(state: State, id: Str) -> Unconfirmed {
  issue = state.issues.get(id) else panic("a sent issue is never removed")
  :sent(_, sent_at) = issue.stage else panic("only sent issues are unconfirmed")
  Unconfirmed { id, title: issue.title, sent_at }
}

// `own_bytes` is the size of what the sender writes. That's headers such as From and To, and the
// first part too if the issue has no text. `has_text` says which of those the sender has prepared.
data SendForm is Json { own_bytes: ByteCount, has_text: Bool? }

fn SendForm.agrees_on_text(self, issue: Issue) -> Bool {
  stated = @has_text else return true
  stated == (issue.text is not none)
}

fn SendForm.mail_bytes(self, manifest: Manifest) -> Int { @own_bytes + manifest.added_bytes() }

// What a send found out about its files, and which manifest's they were. `skipped` means that the
// issue wasn't ready to go, so none were read.
type FileCheck = skipped | whole(Manifest) | unreadable(manifest: Manifest, asset: Text)

// This succeeds only once, so that two senders don't both mail an issue.
fn send(sender: Sender, request: Request, id: Str, form: SendForm) -> Response {
  // Reading files inside the change would hold up every other write. Refusals are still left to the
  // change, so that a repeat of a send that succeeded gets the first reply.
  ready = database.read(request, state => manifest_if_ready(try state.issues.get(id), form))
  files: FileCheck = if ready is some(it) { check_files(id, it) } else { :skipped }

  database.write(request, sender.caller, (state, tx) => {
    issue = state.issue(id)
    manifest = manifest_to_send(issue, form, files)
    state.issues.put(id, Issue { ..issue, stage: :sent(manifest, tx.now) })
    state.unconfirmed.put(id, ())
    http.json_of(200, manifest_view.view(id, issue, manifest))
  })
}

// There may be 8 GiB of files, so they're only read if nothing else would refuse the send.
fn manifest_if_ready(issue: Issue, form: SendForm) -> Manifest? {
  claim result
    == if issue.stage is :approved(manifest) and is_ready(issue, manifest, form) {
      some(manifest)
    } else {
      none
    }

  :approved(manifest) = issue.stage else return none
  is_within_limit = form.mail_bytes(manifest) <= issue.limit_bytes
  if form.agrees_on_text(issue) and is_within_limit { manifest } else { none }
}

// A manifest's entries are in the order of their assets' names, so this finds the first by name.
fn check_files(id: Str, manifest: Manifest) -> FileCheck {
  stored_files.with_files(id, files => {
    for entry in manifest.entries {
      if not files.is_whole(entry) { return FileCheck.unreadable(manifest, entry.asset) }
    }

    FileCheck.whole(manifest)
  })
}

// These are all of a send's conflicts, in the order in which they're given.
fn manifest_to_send(issue: Issue, form: SendForm, files: FileCheck) -> Manifest {
  claim if issue.stage is :approved(manifest)
      and is_ready(issue, manifest, form)
      and files == :whole(manifest) {
    succeeds and result == manifest
  } else {
    fails
  }

  issue.check_unsent()
  :approved(manifest) =
    issue.stage else fail error.conflict("the issue isn't approved", code: "not_approved")
  if not form.agrees_on_text(issue) {
    fail error.conflict("the issue's has_text isn't what was stated", code: "changed")
  }

  mail_bytes = form.mail_bytes(manifest)
  if mail_bytes > issue.limit_bytes {
    fail error.conflict("the mail would have {mail_bytes} bytes", code: "too_large")
  }

  match files {
    :whole(checked) if checked == manifest => manifest
    :unreadable(checked, asset) if checked == manifest =>
      fail error.with_field(error.conflict("a file is lost or damaged", code: "unreadable"), asset)

    // When the send began, the issue either wasn't ready or had another manifest.
    :skipped | :whole(_) | :unreadable(_, _) =>
      fail error.conflict("the issue was approved afresh during the send", code: "changed")
  }
}

// Any stated `has_text` is so of the issue, and the mail fits.
spec fn is_ready(issue: Issue, manifest: Manifest, form: SendForm) -> Bool {
  (form.has_text, issue.text) is (none, _) | (some(true), some(_)) | (some(false), none)
    and fits(form.own_bytes, manifest, issue.limit_bytes)
}

// The message is within the limit when the sender's own part takes the place of the reserve.
spec fn fits(own_bytes: ByteCount, manifest: Manifest, limit_bytes: Int) -> Bool {
  size_of(Frame { ..manifest.frame, reserved_bytes: own_bytes }, manifest.entries) <= limit_bytes
}

fn confirm_mailed(sender: Sender, request: Request, id: Str) -> Response {
  database.write(request, sender.caller, (state, _) => {
    _ = state.sent_manifest(id)
    state.unconfirmed.remove(id)
    http.empty(204)
  })
}

fn show_manifest(_: Sender, request: Request, id: Str) -> ManifestView {
  database.read(request, state => manifest_view.view(id, state.issue(id), state.sent_manifest(id)))
}

fn download(_: Sender, edit out: http.Stream, request: Request, id: Str, version_id: Str) {
  entry =
    database.read(request, state => error.found(state.sent_manifest(id).entry_for(version_id)))
  stored_files.send_file(request, entry.version, edit out)
}
