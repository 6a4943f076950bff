// The routes by which a writer previews an issue's plan, and approves it for sending.
import error
import settings
import server/http { Request, Response }
import server/verbs { Verbs }
import ./access { Writer }
import ./manifest_view { ManifestView }
import ./plan { Manifest, Refusal }
import ./planned { Planned }
import ./state { Asset, database, Issue }

// Planning the largest issue takes about a second.
pub const planning = http.Options { cpu: 10s }

pub fn add_routes(edit router: http.Router<Text>) {
  router.with(planning, group => {
    group.read("GET /issues/:id/plan", preview)
    group.write("POST /issues/:id/approval", approve)
  })

  router.write("DELETE /issues/:id/approval", reopen)
}

// The address at which readers reach this service, without a final slash.
pub data PublicUrl { text: Text }

pub fn public_url_from_env() -> PublicUrl {
  url = settings.url("PUBLIC_URL") else fail settings.invalid("PUBLIC_URL", "it isn't set")
  text = Str(url)

  // A link has to fit on one line of a mail, which holds 998 bytes.
  if text.size > 500 or text.has('?') {
    fail settings.invalid("PUBLIC_URL", "it must have no query, and at most 500 characters")
  }

  PublicUrl { text: text.trim_suffix("/") }
}

fn preview(_: Writer, request: Request, id: Str) -> ManifestView {
  (issue, assets) = database.read(request, state => (state.issue(id), state.assets_of(id)))
  manifest_view.view(id, issue, current_manifest(request, id, issue, assets))
}

pub fn current_manifest(
  request: Request,
  id: Str,
  issue: Issue,
  assets: [(Text, Asset)],
) -> Manifest {
  issue.manifest() else plan_draft(request, id, issue, assets).manifest
}

fn approve(writer: Writer, request: Request, id: Str) -> Response {
  (issue, assets) = database.read(request, state => (state.issue(id), state.assets_of(id)))

  // Solving inside the change would hold up every other write.
  proposal: Planned? = if issue.stage is :draft {
    plan_draft(request, id, issue, assets)
  } else {
    none
  }

  database.write(request, writer.caller, (state, _) => {
    draft = state.draft(id)
    if proposal is some(it) and it.is_for(id, draft, state.assets_of(id)) {
      state.issues.put(id, Issue { ..draft, stage: :approved(it.manifest) })
      return http.json_of(200, manifest_view.view(id, draft, it.manifest))
    }

    fail error.conflict("the issue changed while it was being planned", code: "changed")
  })
}

fn reopen(writer: Writer, request: Request, id: Str) -> Response {
  database.write(request, writer.caller, (state, _) => {
    issue = state.unsent(id)
    state.issues.put(id, Issue { ..issue, stage: :draft })
    http.empty(204)
  })
}

fn plan_draft(request: Request, id: Str, issue: Issue, assets: [(Text, Asset)]) -> Planned {
  public_url = settings.Given<PublicUrl>.get()
  request.compute(() => Planned(id, issue, assets, public_url.text) catch refusal {
    fail to_error(refusal)
  })
}

fn to_error(refusal: Refusal) -> error.Error {
  match refusal {
    :unscored(asset) =>
      error.with_field(error.conflict("an asset has no scored version", code: "unscored"), asset)
    :too_large(smallest_bytes) =>
      error.conflict("the smallest selection needs {smallest_bytes} bytes", code: "too_large")
  }
}
