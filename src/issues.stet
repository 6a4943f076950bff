// The routes for drafting an issue.
import json { Json }
import server/http { Created, Reply, Request, Response }
import server/verbs { Verbs }
import ./access { Contributor, Writer }
import ./state { ByteCount, database, Issue, State, Title }

pub fn add_routes(edit router: http.Router<Text>) {
  router.write("POST /issues", create)
  router.read("GET /issues", list)
  router.read("GET /issues/:id", show)
  router.write("PATCH /issues/:id", update)
  router.write("DELETE /issues/:id", delete)
}

data IssueView is Json {
  id: Text,
  title: Text,
  limit_bytes: Int,
  reserved_bytes: Int,
  stage: Text,
  sent_at: Moment?,
  mailed: Bool?,
}

fn view(state: State, id: Str, issue: Issue) -> IssueView {
  IssueView {
    id,
    title: issue.title,
    limit_bytes: issue.limit_bytes,
    reserved_bytes: issue.reserved_bytes,
    stage: issue.stage.kind().name,
    sent_at: if issue.stage is :sent(_, at) { at } else { none },
    mailed: if issue.stage is :sent(_, _) { not state.unconfirmed.has(id) } else { none },
  }
}

data IssueForm is Json { title: Title, limit_bytes: ByteCount, reserved_bytes: ByteCount }

fn IssueForm.draft(self) -> Issue {
  Issue { title: @title, limit_bytes: @limit_bytes, reserved_bytes: @reserved_bytes }
}

fn create(writer: Writer, request: Request, form: IssueForm) -> Response {
  database.write(request, writer.caller, (state, tx) => {
    id = tx.new_id()
    state.issues.insert(id, form.draft())
    Created(view(state, id, form.draft())).respond()
  })
}

type PageSize = Int where 1 <= it <= 200
data Wanted is http.Query { from: Text = "", limit: PageSize = 50 }

data IssuePage { issues: List<IssueView>, next: Text? }
IssuePage is Json { writes_null = true }

// The newest come first.
fn list(_: Contributor, request: Request, wanted: Wanted) -> IssuePage {
  database.read(request, state => {
    page = state.issues.all()
      .reversed()
      .page(wanted.from, wanted.limit, (id, issue) => view(state, id, issue))
    IssuePage { issues: page.items, next: page.next }
  })
}

fn show(_: Contributor, request: Request, id: Str) -> IssueView {
  database.read(request, state => view(state, id, state.issue(id)))
}

fn update(writer: Writer, request: Request, id: Str, patch: http.Patch<IssueForm>) -> Response {
  database.write(request, writer.caller, (state, _) => {
    Issue { title, limit_bytes, reserved_bytes, text, .. } = state.draft(id)
    form = patch.applied_to(IssueForm { title, limit_bytes, reserved_bytes })
    issue = Issue { ..form.draft(), text }
    state.issues.put(id, issue)
    http.json_of(200, view(state, id, issue))
  })
}

fn delete(writer: Writer, request: Request, id: Str) -> Response {
  database.write(request, writer.caller, (state, _) => {
    _ = state.draft(id)
    state.issues.remove(id)
    _ = state.assets.remove_range(:under(id))
    http.empty(204)
  })
}
