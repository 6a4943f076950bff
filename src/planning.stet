// Runs the planner for a request, and turns its refusals into errors.
import error
import settings
import server/http { Request }
import ./links { PublicUrl }
import ./plan { Manifest, Refusal }
import ./planned { Planned }
import ./state { Asset, Issue }

// Planning the largest issue takes about a second.
pub const options = http.Options { cpu: 10s }

// The manifest that the issue was approved with, or else the one that it would get now.
pub fn current_manifest(
  request: Request,
  id: Str,
  issue: Issue,
  assets: [(Text, Asset)],
) -> Manifest {
  issue.manifest() else plan_draft(request, id, issue, assets).manifest
}

pub fn plan_draft(request: Request, id: Str, issue: Issue, assets: [(Text, Asset)]) -> Planned {
  public_url = settings.Given<PublicUrl>.get()
  request.compute(() => Planned(id, issue, assets, public_url.text) catch refusal {
    fail to_error(refusal)
  })
}

fn to_error(refusal: Refusal) -> error.Error {
  match refusal {
    :unscored(asset) =>
      error.with_field(error.conflict("an asset has no scored version", code: "unscored"), asset)
    :too_large(smallest_bytes) =>
      error.conflict("the smallest selection needs {smallest_bytes} bytes", code: "too_large")
  }
}
