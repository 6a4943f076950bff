// The download links in sent issues. They need no sign-in, since their ids can't be guessed.
import error
import settings
import server/http { Anyone, Request }
import server/verbs { Verbs }
import ./state { database, Issue, State, Version }
import ./stored_files

pub fn add_routes(edit router: http.Router<Text>) {
  router.stream("GET /files/:id/:version_id", download)
}

// The address at which readers reach this service, without a final slash.
pub data PublicUrl { text: Text }

pub fn public_url_from_env() -> PublicUrl {
  url = settings.url("PUBLIC_URL") else fail settings.invalid("PUBLIC_URL", "it isn't set")
  text = Str(url)

  // A link has to fit on one line of a mail, which holds 998 bytes.
  if text.size > 500 or text.has('?') {
    fail settings.invalid("PUBLIC_URL", "it must have no query, and at most 500 characters")
  }

  PublicUrl { text: text.trim_suffix("/") }
}

// Readers keep their mail, so this path can never change.
pub fn url_prefix(public_url: Str, issue_id: Str) -> Text { "{public_url}/files/{issue_id}/" }

fn download(_: Anyone, edit out: http.Stream, request: Request, id: Str, version_id: Str) {
  version = database.read(request, state => version_for_reader(state, id, version_id))
  stored_files.send_file(request, version, edit out)
}

fn version_for_reader(state: State, id: Str, version_id: Str) -> Version {
  claim if state.issues.row(id) is some(issue)
      and linked_version(issue, version_id) is some(linked) {
    succeeds and result == linked
  } else {
    fails
  }

  error.found(linked_version(error.found(state.issues.get(id)), version_id))
}

// Only the prover calls this. Whatever isn't a live link is refused just as it would be by a server
// with no data, so a reader learns nothing of an unsent issue, or of a version that isn't linked.
pub fn refusals_tell_nothing(state: State, id: Str, version_id: Str) -> ProofOnly<Bool>
    fails nothing {
  claim result

  refusal = refusal_by(state, id, version_id)
  by_empty_server = refusal_by(State {}, id, version_id)
  proof_only(refusal is none or identical(refusal, by_empty_server))
}

fn refusal_by(state: State, id: Str, version_id: Str) -> error.Error? {
  _ = version_for_reader(state, id, version_id) catch refusal { return refusal }
  none
}

// This reads nothing but the issue's row, which never changes once it's sent.
fn linked_version(issue: Issue, version_id: Str) -> Version? {
  claim if issue.stage is :sent(manifest, _) {
    if result is some(version) {
      version.id == version_id
        and any entry in manifest.entries { entry.is_link() and entry.version == version }
    } else {
      every entry in manifest.entries { not entry.is_link() or entry.version.id != version_id }
    }
  } else {
    result is none
  }

  :sent(manifest, _) = issue.stage else return none
  manifest.entries.first_where(entry => entry.is_link() and entry.version.id == version_id)?.version
}
