// The route that serves an issue's whole mail, apart from the sending program's own headers.
import codec
import server/http { BodyWriter, Request }
import server/verbs { Verbs }
import ./access { Sender }
import ./mail { bytes_per_line }
import ./plan { Manifest }
import ./planning
import ./selection { Entry }
import ./state { database, Issue, State }
import ./stored_files { Files }

pub fn add_routes(edit router: http.Router<Text>) {
  router.with(planning.options, group => group.stream("GET /issues/:id/mail", download))
}

fn download(sender: Sender, edit out: http.Stream, request: Request, id: Str) {
  is_writer = sender.is_writer()
  (issue, assets) =
    database.read(request, state => (issue_to_mail(state, id, is_writer), state.assets_of(id)))
  stored_files.with_files(id, files => {
    manifest = planning.current_manifest(request, id, issue, assets)
    out.send_with(http.bytes(200, "message/rfc822", []), to => {
      to.set_length(manifest.added_bytes())  // A mail of any other size is broken off.
      add_mail(manifest, files, edit to)
    })
  })
}

// A sender has to wait until the issue is sent, for the reason that sending.stet gives.
fn issue_to_mail(state: State, id: Str, is_writer: Bool) -> Issue {
  claim if state.issues.row(id) is some(issue)
      and issue.text is not none
      and (is_writer or issue.stage is :sent(_, _)) {
    succeeds and result == issue
  } else {
    fails
  }

  if not is_writer { _ = state.sent_manifest(id) }
  issue = state.issue(id)
  _ = issue.required_text()
  issue
}

// This takes nothing but the manifest and its versions' files, which never change once an issue is
// sent.
fn add_mail(manifest: Manifest, files: Files, edit to: BodyWriter) {
  Manifest { frame, entries, .. } = manifest
  to.add(frame.opening)
  if entries.any(it => it.is_link()) { to.add(frame.links_head) }
  for link in entries.filter(it => it.is_link()) { to.add(link.text) }
  for attachment in entries.filter(it => not it.is_link()) {
    to.add(attachment.text)
    add_in_base64(attachment, files, edit to)
  }

  to.add(frame.closing)
}

// A chunk may end anywhere, so bytes that don't fill a line wait for the next.
fn add_in_base64(attachment: Entry, files: Files, edit to: BodyWriter) {
  var waiting = List<u8>()
  files.each_chunk(attachment, chunk => {
    waiting.extend(chunk)
    in_whole_lines = waiting.size - waiting.size % bytes_per_line
    to.add(codec.base64_wrapped(waiting[..in_whole_lines]))
    waiting.remove_range(0, in_whole_lines)
  })

  to.add(codec.base64_wrapped(waiting))
}
