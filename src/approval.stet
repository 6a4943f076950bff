// The routes by which a writer previews an issue's plan, and approves it for sending.
import error
import settings
import server/http { Request, Response }
import server/verbs { Verbs }
import ./access { Writer }
import ./links
import ./mail
import ./manifest_view { ManifestView }
import ./plan { Manifest, Refusal }
import ./state { Asset, database, Issue }

pub fn add_routes(edit router: http.Router<Text>) {
  // Planning the largest issue takes about a second.
  router.with(http.Options { cpu: 10s }, group => {
    group.read("GET /issues/:id/plan", preview)
    group.write("POST /issues/:id/approval", approve)
  })

  router.write("DELETE /issues/:id/approval", reopen)
}

// The address at which readers reach this service, without a final slash.
pub data PublicUrl { text: Text }

pub fn public_url_from_env() -> PublicUrl {
  url = settings.url("PUBLIC_URL") else fail settings.invalid("PUBLIC_URL", "it isn't set")
  text = Str(url)

  // A link has to fit on one line of a mail, which holds 998 bytes.
  if text.size > 500 or text.has('?') {
    fail settings.invalid("PUBLIC_URL", "it must have no query, and at most 500 characters")
  }

  PublicUrl { text: text.trim_suffix("/") }
}

fn preview(_: Writer, request: Request, id: Str) -> ManifestView {
  (issue, assets) = database.read(request, state => (state.issue(id), state.assets_of(id)))
  manifest_view.view(id, issue, manifest_for(request, id, issue, assets))
}

fn approve(writer: Writer, request: Request, id: Str) -> Response {
  (issue, assets) = database.read(request, state => (state.issue(id), state.assets_of(id)))

  // Solving inside the change would hold up every other write.
  manifest = manifest_for(request, id, issue, assets)
  database.write(request, writer.caller, (state, _) => {
    if state.draft(id) != issue or state.assets_of(id) != assets {
      fail error.conflict("the issue changed while it was being planned", code: "changed")
    }

    state.issues.put(id, Issue { ..issue, stage: :approved(manifest) })
    http.json_of(200, manifest_view.view(id, issue, manifest))
  })
}

fn reopen(writer: Writer, request: Request, id: Str) -> Response {
  database.write(request, writer.caller, (state, _) => {
    issue = state.unsent(id)
    state.issues.put(id, Issue { ..issue, stage: :draft })
    http.empty(204)
  })
}

// Only a draft is planned afresh.
fn manifest_for(request: Request, id: Str, issue: Issue, assets: [(Text, Asset)]) -> Manifest {
  if issue.manifest() is some(saved) { return saved }

  public_url = settings.Given<PublicUrl>.get()
  context = plan.Context {
    boundary: mail.boundary(id),
    links_url: links.url_prefix(public_url.text, id),
  }

  request.compute(() => plan.plan(issue, assets, context) catch refusal { fail to_error(refusal) })
}

fn to_error(refusal: Refusal) -> error.Error {
  match refusal {
    :unscored(asset) =>
      error.with_field(error.conflict("an asset has no scored version", code: "unscored"), asset)
    :too_large(smallest_bytes) =>
      error.conflict("the smallest selection needs {smallest_bytes} bytes", code: "too_large")
  }
}
