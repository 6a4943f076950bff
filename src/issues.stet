// The routes for drafting an issue.
import json { Json }
import server/http { Created, Reply, Request, Response }
import server/verbs { Verbs }
import ./access { Writer }
import ./state { ByteCount, database, Issue, Title }

pub fn add_routes(edit router: http.Router<Text>) { router.write("POST /issues", create) }

data IssueForm is Json { title: Title, limit_bytes: ByteCount, reserved_bytes: ByteCount }

data IssueView is Json { id: Text, title: Text, limit_bytes: Int, reserved_bytes: Int }

fn view(id: Str, issue: Issue) -> IssueView {
  IssueView {
    id,
    title: issue.title,
    limit_bytes: issue.limit_bytes,
    reserved_bytes: issue.reserved_bytes,
  }
}

fn create(writer: Writer, request: Request, form: IssueForm) -> Response {
  database.write(request, writer.caller, (state, tx) => {
    id = tx.new_id()
    issue = Issue {
      title: form.title,
      limit_bytes: form.limit_bytes,
      reserved_bytes: form.reserved_bytes,
    }

    state.issues.insert(id, issue)
    Created(view(id, issue)).respond()
  })
}
