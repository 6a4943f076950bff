// A manifest, together with all that it was planned from. The solver runs outside any change, and
// this type carries what's proved of its answer into the change that saves it.
import ./links
import ./mail
import ./opening
import ./plan { Context, covers, Manifest }
import ./selection { Entry, is_as_good, size_of }
import ./state { Asset, Issue }

pub type Planned {
  pub readonly id: Text,
  pub readonly issue: Issue,
  pub readonly assets: List<(Text, Asset)>,
  pub readonly manifest: Manifest,
  context: Context,
}
  claim covers(@assets, @manifest.entries, @context) and @manifest.boundary == @context.boundary
  claim @context.links_url.bytes.ends_with("/files/".bytes + @id.bytes + "/".bytes)
  claim @manifest.frame.reserved_bytes == @issue.reserved_bytes
  claim size_of(@manifest.frame, @manifest.entries) <= @issue.limit_bytes
  claim every other: List<Entry> {
    if covers(@assets, other, @context) and size_of(@manifest.frame, other) <= @issue.limit_bytes {
      is_as_good(@manifest.frame, @manifest.entries, other)
    }
  }

pub fn Planned.new(id: Str, issue: Issue, assets: [(Text, Asset)], public_url: Str) -> Planned {
  // As a claim of the type, this would stop the proof of State.rules, which is about any Planned.
  claim if succeeds {
    result.id == id
      and result.issue == issue
      and result.manifest.frame.opening
        == if issue.text is some(text) { opening.encode(id, text) } else { "" }
  }

  context = Context {
    boundary: mail.boundary(id),
    links_url: links.url_prefix(public_url, id),
    opening: if issue.text is some(text) { opening.encode(id, text) } else { "" },
  }

  Planned { id, issue, assets, manifest: plan.plan(issue, assets, context), context }
}

pub fn Planned.is_for(self, id: Str, issue: Issue, assets: [(Text, Asset)]) -> Bool {
  @id == id and @issue == issue and @assets == assets
}
