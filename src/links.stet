// The download links in sent issues. They need no sign-in, since their ids can't be guessed.
import error
import server/http { Anyone, Request }
import server/verbs { Verbs }
import ./assets
import ./state { database, Issue, Version }

pub fn add_routes(edit router: http.Router<Text>) {
  router.stream("GET /files/:id/:version_id", download)
}

// Readers keep their mail, so this path can never change.
pub fn url_prefix(public_url: Str, issue_id: Str) -> Text { "{public_url}/files/{issue_id}/" }

// Whatever isn't a live link gets the same 404.
fn download(_: Anyone, edit out: http.Stream, request: Request, id: Str, version_id: Str) {
  version = database.read(request, state => linked_version(try state.issues.get(id), version_id))
  assets.send_file(request, error.found(version), edit out)
}

// This reads nothing but the issue's row, which never changes once it's sent.
fn linked_version(issue: Issue, version_id: Str) -> Version? {
  claim if issue.stage is :sent(manifest, _) {
    if result is some(version) {
      version.id == version_id
        and any entry in manifest.entries { entry.is_link() and entry.version == version }
    } else {
      every entry in manifest.entries { not entry.is_link() or entry.version.id != version_id }
    }
  } else {
    result is none
  }

  :sent(manifest, _) = issue.stage else return none
  manifest.entries.first_where(entry => entry.is_link() and entry.version.id == version_id)?.version
}
