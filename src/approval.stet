// The routes by which a writer previews an issue's plan.
import error
import settings
import server/http { Request }
import server/verbs { Verbs }
import ./access { Writer }
import ./mail
import ./manifest_view { ManifestView }
import ./plan { Manifest, Refusal }
import ./state { Asset, database, Issue }

pub fn add_routes(edit router: http.Router<Text>) { router.read("GET /issues/:id/plan", preview) }

// The address at which readers reach this service, without a final slash.
pub data PublicUrl { text: Text }

pub fn public_url_from_env() -> PublicUrl {
  url = settings.url("PUBLIC_URL") else fail settings.invalid("PUBLIC_URL", "it isn't set")
  text = Str(url)

  // A link has to fit on one line of a mail, which holds 998 bytes.
  if text.size > 500 or text.has('?') {
    fail settings.invalid("PUBLIC_URL", "it must have no query, and at most 500 characters")
  }

  PublicUrl { text: text.trim_suffix("/") }
}

fn preview(_: Writer, request: Request, id: Str) -> ManifestView {
  (issue, assets) = database.read(request, state => (state.issue(id), state.assets_of(id)))
  manifest_view.view(id, issue, solve(request, id, issue, assets))
}

fn solve(request: Request, id: Str, issue: Issue, assets: [(Text, Asset)]) -> Manifest {
  public_url = settings.Given<PublicUrl>.get()
  context = plan.Context { boundary: mail.boundary(id), links_url: "{public_url.text}/files/{id}/" }
  request.compute(() => plan.plan(issue, assets, context) catch refusal { fail to_error(refusal) })
}

fn to_error(refusal: Refusal) -> error.Error {
  match refusal {
    :unscored(asset) =>
      error.with_field(error.conflict("an asset has no scored version", code: "unscored"), asset)
    :too_large(smallest_bytes) =>
      error.conflict("the smallest selection needs {smallest_bytes} bytes", code: "too_large")
  }
}
