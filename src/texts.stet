// The routes by which a writer sets an issue's subject and text.
import json { Json }
import server/http { Request, Response }
import server/verbs { Verbs }
import ./access { Writer }
import ./state { Body, database, Issue, IssueText, Subject }

// JSON may spend six bytes on each byte of a text, so the largest form has just over 2.4 MB.
const max_form_bytes = 4 << 20

pub fn add_routes(edit router: http.Router<Text>) {
  router.with(http.Options { max_body: max_form_bytes }, group => {
    group.write("PUT /issues/:id/text", set)
  })

  router.read("GET /issues/:id/text", show)
  router.write("DELETE /issues/:id/text", delete)
}

data TextForm { subject: Subject, plain: Body, html: Body? }
TextForm is Json { writes_null = true }

fn set(writer: Writer, request: Request, id: Str, form: TextForm) -> Response {
  text = IssueText { subject: form.subject, plain: form.plain, html: form.html }
  database.write(request, writer.caller, (state, _) => {
    state.issues.put(id, Issue { ..state.draft(id), text })
    http.empty(204)
  })
}

fn show(_: Writer, request: Request, id: Str) -> TextForm {
  text = database.read(request, state => state.issue(id).required_text())
  TextForm { subject: text.subject, plain: text.plain, html: text.html }
}

fn delete(writer: Writer, request: Request, id: Str) -> Response {
  database.write(request, writer.caller, (state, _) => {
    draft = state.draft(id)
    _ = draft.required_text()
    state.issues.put(id, Issue { ..draft, text: none })
    http.empty(204)
  })
}
